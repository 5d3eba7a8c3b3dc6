// Uploading, listing and deleting batches.
import server/scenarios
import ../batch { Batch }
import ../examples { fallback }
import ../main { with_server }
import ./steps { accept, add_site, body_of, first_batch, sign_up, upload, upload_json }

test "a batch is listed until it's deleted" with scenarios {
  with_server(() => {
    ann = sign_up("ann")
    site = add_site(ann)
    batch = upload(ann, site, first_batch)
    expect ann.get("{site}/batches").text_at("batches.0.uploaded_by") == "ann"
    expect ann.delete(batch).status() == 204
    expect ann.get(batch).status() == 404 and ann.get("{site}/batches").int_at("batches.size") == 0
  })
}

// The model's addresses are all lowercase letters, and no claim covers an upload or a download.
test "the table keeps the case, the final slash and the needed escapes of an upload"
    with scenarios {
  with_server(() => {
    ann = sign_up("ann")
    site = add_site(ann)
    rules = [
      `{"kind":"exact","from":"/About","to":"/about"}`,
      `{"kind":"exact","from":"/about/","to":"/Team/"}`,
      `{"kind":"prefix","from":"/Old/","to":"/caf%c3%a9/"}`,
    ]
    rest = `"pages":["/about","/Team/","/café/A%2fb"],"addresses":["/Old/%41%2Fb","/old/A%2Fb"]`
    batch = upload_json(ann, site, "\{\"rules\":[{rules.join(",")}],{rest}}")
    table_text = "/About /about\n/Old/A%2Fb /caf%C3%A9/A%2Fb\n/about/ /Team/\n"
    expect ann.get("{batch}/preview").body == table_text
    expect accept(ann, batch, 0).status() == 200 and ann.get("{site}/table").body == table_text
  })
}

test "a bad upload says what's wrong, and saves nothing" with scenarios {
  with_server(() => {
    ann = sign_up("ann")
    site = add_site(ann)
    reply = ann.post("{site}/batches", `{"rules":[],"pages":["/a","/b?c"]}`)
    expect reply.status() == 400 and reply.text_at("field") == "pages[1]"
    expect reply.text_at("message").contains("can't have a query")
    expect ann.get("{site}/batches").int_at("batches.size") == 0
  })
}

test "a fallback that isn't from a folder is refused" with scenarios {
  with_server(() => {
    ann = sign_up("ann")
    batch = Batch { rules: [fallback("/shop", "/products")], pages: ["/products"] }
    reply = ann.post("{add_site(ann)}/batches", body_of(batch))
    expect reply.status() == 400 and reply.text_at("error") == "bad_address"
    expect reply.text_at("field") == "rules[0].from"
  })
}

test "an item to ignore that isn't an address is refused" with scenarios {
  with_server(() => {
    ann = sign_up("ann")
    reply = ann.post("{add_site(ann)}/batches", `{"rules":[],"pages":["/"],"ignore":["/a","b"]}`)
    expect reply.status() == 400 and reply.text_at("error") == "bad_address"
    expect reply.text_at("field") == "ignore[1]"
  })
}

test "a malformed address refuses a batch, even if the batch ignores it" with scenarios {
  with_server(() => {
    ann = sign_up("ann")
    site = add_site(ann)
    batch = Batch { rules: [], pages: ["/"], addresses: ["/a", "//xmlrpc.php"], ignore: ["/"] }
    reply = ann.post("{site}/batches", body_of(batch))
    expect reply.status() == 400 and reply.text_at("error") == "bad_address"
    expect reply.text_at("field") == "addresses[1]"
    expect ann.get("{site}/batches").int_at("batches.size") == 0
  })
}
