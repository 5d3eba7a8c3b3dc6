// Why only the nearest folder needs a look: what's under a folder comes right after it, in order.
part of cover

proof fn between_is_under(folder: Address, between: Address, address: Address) {
  require folder.ends_with("/"), folder <= between, between <= address
  claim if address.starts_with(folder) { between.starts_with(folder) }

  under_is_between(address, folder)
  under_is_between(between, folder)
}
