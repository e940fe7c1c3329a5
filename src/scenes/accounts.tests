// Accounts, and when their tokens work.
import sql
import server/scenarios
import server/test_db
import ../access { Role }
import ../main
import ./helpers {
  admin, hire, is_refused_by, race_for_statuses, register, send_across, with_server, with_token,
  with_upgrade,
}

with main

test "only an admin hands out tokens, and a new token ends the last one" {
  with_server(() => {
    pat = hire("pat", :planner)
    expect register(pat, "D1", "duct").status() == 201
    expect pat.post("/accounts/2/token", "").status() == 403
    expect admin().post("/accounts/2/token", "").status() == 201
    expect register(pat, "D2", "duct").status() == 401
  })
}

test "an admin finds a leaver's account, and revokes its token" {
  with_server(() => {
    sam = hire("sam", :sales)
    expect admin().get("/accounts").json_at("items.1") == `{"id":2,"name":"sam","role":"sales"}`
    expect sam.get("/facilities").status() == 200
    expect admin().delete("/accounts/2/token").status() == 204
    expect sam.get("/facilities").status() == 401
  })
}

test "the first admin's token is a setting, so it can't be revoked or given a twin" {
  with_server(() => {
    reply = admin().call(each("DELETE", "POST"), "/accounts/1/token", "")
    expect reply.status() == 409 and reply.text_at("code") == "token_is_a_setting"
  })
}

test "an account's token stops working exactly when the admin is told that it has ended" {
  with_server(() => {
    clients = [admin()] + Role.all.map(role => hire(role.name, role))
    expect admin().get("/accounts").int_at("items.size") == clients.size

    ending = each("DELETE", "POST")
    for at, client in clients {
      has_ended = admin().call(ending, "/accounts/{at + 1}/token", "").status() is 201 | 204
      expect client.get("/facilities").status() == if has_ended { 401 } else { 200 }
    }
  })
}

test "a token that an older build gave the first admin still works, and can be revoked" {
  issued: Sql = "update account set token_hash = sha256('an issued token')"
  with_upgrade(:before_facilities, [issued], () => {
    holder = with_token("holder", "an issued token")
    expect holder.get("/accounts").text_at("items.1.name") == "admin (issued token)"
    expect admin().delete("/accounts/2/token").status() == 204
    expect holder.get("/accounts").status() == 401
    expect is_refused_by("token_is_a_setting", "update account set token_hash = 'x' where id = 1")
  })
}

test "an admin whose token is revoked can't get a new one by a request that's on its way" {
  with_server(() => {
    eve = hire("eve", :admin)
    renewal =
      send_across(eve, "POST", "/accounts/2/token", () => { admin().delete("/accounts/2/token") })

    expect renewal.status() == 401
    expect test_db.rows("select id from account where token_hash is not null").is_empty()
  })
}

test "an admin who races their own revocation for a new token is left with none" {
  with_server(() => {
    eve = hire("eve", :admin)
    statuses = race_for_statuses(
      () => eve.post("/accounts/2/token", ""),
      () => admin().delete("/accounts/2/token"),
    )

    expect statuses == [201, 204] or statuses == [401, 204]
    expect test_db.rows("select id from account where token_hash is not null").is_empty()
  })
}
