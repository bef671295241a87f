// Leaving, and which account is the commission's.
import server/scenarios { TestClient, anonymous, day, start, stored_rows, wait }
import ../samples { short }
import ./helpers { log_in, post_field_day, sign_up, start_production, start_with_rain, with_server }

test "an old session needs the password to delete the account" with scenarios {
  with_server(() => {
    ann = sign_up("ann")
    wait(day)
    expect ann.delete("/me").status() == 403
    expect ann.call("DELETE", "/me", `{"password":"ann password"}`).status() == 204
  })
}

test "deleting an account deletes its productions, and the night goes on for others"
    with scenarios {
  with_server(() => {
    (ann, bo) = (sign_up("ann"), sign_up("bo"))
    (anns, bos) = (start_with_rain(ann, short(), 0), start_with_rain(bo, short(), 0))
    expect post_field_day(ann, anns, 1).status() == 200
    expect post_field_day(bo, bos, 1).status() == 200
    expect stored_rows("productions").size == 2

    expect ann.delete("/me").status() == 204
    wait(day)
    expect stored_rows("productions").size == 1 and bo.get(bos).int_at("days_shot") == 1
  })
}

// Restarts the server with this commission, or with neither setting if the name is empty.
fn start_with_commission(name: Str) {
  password: Text = if name.is_empty() { "" } else { "{name} password" }
  start(["COMMISSION_NAME={name}", "COMMISSION_PASSWORD={password}"])
}

fn may_publish(member: TestClient) -> Bool {
  reply = member.post("/scripts", samples.short_json)
  expect reply.status() == 201 or (reply.status() == 403 and reply.text_at("error") == "forbidden")
  reply.status() == 201
}

test "a new commission makes the old one an ordinary trainee, for good" with scenarios {
  with_server(() => {
    (first, ann) = (log_in("commission"), sign_up("ann"))
    script = first.post("/scripts", samples.short_json).text_at("id")
    path = start_production(first, script)
    for name in ["second", "", "commission", "ann"] {
      start_with_commission(name)
      expect may_publish(log_in("second"))
      for member in [first, log_in("commission"), ann] { expect not may_publish(member) }
      expect first.get(path).status() == 200 and ann.get("/scripts/{script}").status() == 200
    }
  })
}

test "the same commission name with a new password changes nothing" with scenarios {
  with_server(() => {
    start(["COMMISSION_PASSWORD=another password"])
    refused = anonymous().post("/login", "name=commission&password=another+password", :form)
    expect refused.status() == 401 and may_publish(log_in("commission"))
  })
}

type AccountName = first | second | third
type AccountStep = start_as(AccountName) | start_with_none | join(AccountName) | leave(AccountName)
type AccountSteps = List<AccountStep> where it.size <= 8

test "whatever the starts and sign-ups, only the last account that a start added may publish" (
  steps: AccountSteps,
) with scenarios {
  set_time_limit(2m)
  with_server(() => {
    var sessions = Map<Text, TestClient>()
    var added = List<AccountName>()
    var publisher: Text = "commission"
    sessions["commission"] = log_in("commission")
    for step in steps {
      match step {
        :start_with_none => start_with_commission("")
        :start_as(account) => {
          start_with_commission(account.name)
          if not sessions.has(account.name) and not added.has(account) {
            added.push(account)
            sessions[account.name] = log_in(account.name)
            publisher = account.name
          }
        }
        :join(account) => if not sessions.has(account.name) {
          sessions[account.name] = sign_up(account.name)
        }
        :leave(account) => if sessions.swap_remove(account.name) is some(member) {
          expect member.delete("/me").status() == 204
          if publisher == account.name { publisher = "" }
        }
      }

      for name, member in sessions { expect may_publish(member) == (name == publisher) }
    }
  })
}
