// Accounts, and what owners and editors may do.
import json
import server/scenarios { anonymous, as_user, day, wait }
import ../batch { Batch }
import ../examples { exact }
import ../main { with_server }
import ./steps {
  accept, add_site, add_site_with, body_of, first_batch, first_table, sign_up, upload,
}

// Random text seldom has the signs that mean something in a name or in a path.
table Sign | text: Str {
  nothing  | ""
  at       | "@"
  dot      | "."
  plus     | "+"
  slash    | "/"
  percent  | "%"
  colon    | ":"
  space    | " "
  capital  | "É"
}

test "an editor stages batches, and only the owner puts them live" with scenarios {
  with_server(() => {
    (ann, ed) = (sign_up("ann"), sign_up("ed"))
    site = add_site(ann)
    expect ed.post("{site}/batches", body_of(first_batch)).status() == 404
    expect ann.put("{site}/editors/ed", "").status() == 204
    expect ed.get("/sites").int_at("sites.size") == 1
      and ed.get(site).json_at("editors") == `["ed"]`

    (kept, withdrawn) = (upload(ed, site, first_batch), upload(ed, site, first_batch))
    expect ed.delete(withdrawn).status() == 204
    expect ed.delete(upload(ann, site, first_batch)).status() == 403
    expect accept(ed, kept, 0).status() == 403 and accept(ann, kept, 0).status() == 200
    expect ed.delete(kept).status() == 403 and ed.delete(site).status() == 403
    expect ed.get("{site}/table").body == first_table

    expect each(ann, ed).delete("{site}/editors/ed").status() == 204
    expect ed.get("{site}/table").status() == 404 and ed.get("/sites").int_at("sites.size") == 0
  })
}

// Nothing here confirms an address, so an owner could never add that member as an editor.
test "an email address is refused as a name" with scenarios {
  with_server(() => {
    login = `{"name":"ed@example.com","password":"a long password"}`
    reply = anonymous().post("/join", login)
    expect reply.status() == 400 and reply.text_at("error") == "bad_name"
    expect anonymous().post("/login", login).status() == 401
  })
}

test "whoever can sign up can be made an editor, and taken off again" (first: Sign, last: Sign)
    with scenarios {
  name = "{first.text}ed{each(Sign.all).text}example{last.text}"
  with_server(() => {
    login = json.object().put("name", name).put("password", "a long password").finish()
    joined = anonymous().post("/join", login)
    if joined.status() != 200 {
      expect joined.text_at("error") == "bad_name"
      return
    }

    (ann, ed) = (sign_up("ann"), as_user("ed").with_login(joined))
    site = add_site(ann)
    seat = "{site}/editors/{name.bytes.percent_encode()}"
    expect ann.put(seat, "").status() == 204 and ed.get(site).text_at("editors.0") == name
    expect ann.delete(seat).status() == 204 and ed.get(site).status() == 404
  })
}

test "an editor's batch outlasts his place on the site, and then his account" with scenarios {
  with_server(() => {
    (ann, ed) = (sign_up("ann"), sign_up("ed"))
    site = add_site(ann)
    expect ann.put("{site}/editors/ed", "").status() == 204
    batch = upload(ed, site, Batch { rules: [exact("/a", "/p")], pages: ["/p"] })
    expect ann.delete("{site}/editors/ed").status() == 204 and ed.get(batch).status() == 404
    expect ann.get("{site}/batches").text_at("batches.0.uploaded_by") == "ed"

    expect ed.delete("/me").status() == 204
    listed = ann.get("{site}/batches")
    expect listed.int_at("batches.size") == 1 and not listed.contains("uploaded_by")
    reply = accept(ann, batch, 0)
    expect reply.status() == 200 and reply.int_at("redirects") == 1
  })
}

test "a site outlives its editor's account, but not its owner's" with scenarios {
  with_server(() => {
    (ann, ed, flo) = (sign_up("ann"), sign_up("ed"), sign_up("flo"))
    site = add_site_with(ann, first_batch)
    for name in ["ed", "flo"] { _ = ann.put("{site}/editors/{name}", "") }
    expect ed.delete("{site}/editors/flo").status() == 403

    expect ed.delete("/me").status() == 204
    wait(1h)
    expect flo.get(site).json_at("editors") == `["flo"]`

    expect ann.call("DELETE", "/me", `{"password":"ann password"}`).status() == 204
    wait(1h)
    expect flo.get(site).status() == 404
  })
}

test "an old session needs the password to delete the account" with scenarios {
  with_server(() => {
    ann = sign_up("ann")
    wait(day)
    expect ann.delete("/me").status() == 403
    expect ann.call("DELETE", "/me", `{"password":"ann password"}`).status() == 204
  })
}
