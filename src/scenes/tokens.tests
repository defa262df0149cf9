// What each role's token allows, and what happens once it's replaced or withdrawn.
import server/scenarios { start }
import ../accounts { Role }
import ../main {
  Tokens, ask_the_way, crash_and_restart, enroll, expect_last_reply, log_in, request_graves, send,
  signs_in, staff_token, with_server,
}

with scenarios

// The three tables in README.md.
fn lines_for(role: Role) -> List<Text> {
  match role {
    :staff => [
      "PLACE north gate",
      "PATH lane north pond 5 level",
      "OPEN lane",
      "CLOSE lane",
      "GRAVE ada pond 60 Ada",
      "ENROLL visitor twin",
      "REISSUE eve",
      "REVOKE eve",
      "DELIVER ada https://x.test/ada",
      "DECLINE ada No",
      "RECALL ada https://x.test/ada",
      "REQUEUE ada",
      "QUEUE",
      "MISSED",
      "REFERRED",
      "WALKS",
      "REPORTS",
    ]
    :family => ["REQUEST ada", "CANCEL 1", "REQUESTS"]
    :visitor => [
      "WALK north 1800 any",
      "REPLAN pond 900",
      "ROUTE",
      "PHOTO ada https://x.test/ada",
      "MISSING ada",
      "UNDO ada",
      "SKIP ada",
      "END",
      "REPORT ramp",
      "RETRACT ramp",
    ]
  }
}

test "every command that's for another role is denied, however often it's sent" {
  with_server(() => {
    role = each(Role.all)
    if role is :staff { log_in("eve", staff_token) } else { _ = enroll(role.name, "eve") }
    for other in Role.all.filter(it => it != role) {
      for line in lines_for(other) {
        replies = send("eve", List.filled(30, line).join("\n"))
        expect replies == "ERR denied\n".repeat(30).trim_end()
      }
    }
  })
}

test "a token that's revoked or replaced stops working, even on an open connection" {
  with_server(() => {
    first = enroll("visitor", "vic")
    second: Text = send("staff", "REISSUE vic").trim_prefix("OK ")
    expect_last_reply("vic", "PLACES", "ERR login")
    expect_last_reply("old phone", "LOGIN {first}", "ERR login")

    log_in("new phone", second)
    expect send("staff", "REVOKE vic") == "OK"
    expect_last_reply("new phone", "PLACE north gate", "ERR login")
  })
}

test "a new token comes with the old one's requests, walk, skips and reports, even after a crash" {
  with_server(() => {
    _ = request_graves(["ada", "ben"])
    _ = enroll("visitor", "vic")
    expect ask_the_way("vic", "WALK north 1800 any").stops() == "ben ada"
    expect send("vic", "SKIP ben\nREPORT ramp") == "OK 1 clear\nOK"
    before = (send("cole", "REQUESTS"), send("vic", "ROUTE"))

    var tokens: Tokens = Map()
    for name in ["cole", "vic"] {
      tokens[name] = send("staff", "REISSUE {name}").trim_prefix("OK ")
    }

    crash_and_restart(tokens)
    expect (send("cole", "REQUESTS"), send("vic", "ROUTE")) == before
    expect send("staff", "REPORTS") == "OK 1\nramp vic"
    expect send("vic", "MISSING ada\nWALK north 1800 any") == "OK 0 clear\nERR nothing"
  })
}

test "REVOKE says when it has left a staff token working" {
  with_server(() => {
    _ = enroll("visitor", "sam")
    expect send("staff", "REVOKE sam") == "OK still_staff"
    expect_last_reply("sam", "PLACES", "ERR login")
  })
}

test "a staff token is withdrawn by starting the server without it" {
  with_server(() => {
    other = "f".repeat(32)
    start(["--listen", "127.0.0.1:8090", "STAFF_TOKENS=tess:{other}"])
    expect_last_reply("staff again", "LOGIN {staff_token}", "ERR login")
    expect signs_in(other)
  })
}

// These names begin alike.
type Person = sa | sami | samir
type Change = enroll | reissue | revoke

test "after a plain OK from REVOKE, no token signs in under that name" (
  staff: List<Person>,
  changes: List<(Change, Person)>,
) {
  var tokens = List<(Person, Text)>(), enrolled = Set<Text>()
  for person in Person.all.filter(it => staff.has(it)) {
    tokens.push((person, "{staff_token}{person.name}"))
  }

  pairs = tokens.map(((person, token)) => "{person.name}:{token}")
  with_server(other_staff: pairs, scenario: () => {
    for (change, person) in changes {
      role = if person is :sami { "family" } else { "visitor" }
      reply = send("staff", match change {
        :enroll => "ENROLL {role} {person.name}"
        :reissue => "REISSUE {person.name}"
        :revoke => "REVOKE {person.name}"
      })

      if change is :enroll { enrolled.add(person.name) }
      if not enrolled.has(person.name) {
        expect reply == "ERR no_account"
      } else if change is :revoke {
        can_sign_in = tokens.any(((owner, token)) => owner == person and signs_in(token))
        expect reply == if can_sign_in { "OK still_staff" } else { "OK" }
      } else if reply.strip_prefix("OK ") is some(token) {
        tokens.push((person, token))
      }
    }
  })
}

test "a revoked account can't keep its connection by sending a malformed command" {
  with_server(() => {
    _ = enroll("family", "eve")
    expect send("staff", "REVOKE eve") == "OK"
    expect_last_reply("eve", "CANCEL", "ERR login")
  })
}

// A line of each kind: queries and commands for each role, whole or begun, and no command at all.
const beginnings: List<Text> = [
  "", "PLACES", "ROUTE", "QUEUE ", "END", "CANCEL ", "WALK north ", "PHOTO ada ", "GRAVE a b 1 ",
]

type Beginning = Int where 0 <= it < beginnings.size

test "whatever is sent on a withdrawn token's connection, the server hangs up" (
  beginning: Beginning,
  rest: Text,
  is_family: Bool,
  is_reissued: Bool,
) {
  with_server(() => {
    _ = enroll(if is_family { "family" } else { "visitor" }, "eve")
    expect send("staff", if is_reissued { "REISSUE eve" } else { "REVOKE eve" }).starts_with("OK")
    expect_last_reply("eve", "{beginnings[beginning]}{rest.first_bytes(2_000)}", "ERR login")
  })
}

test "a name is enrolled once, and never as staff" {
  with_server(() => {
    _ = enroll("family", "byrne")
    expect send("staff", "REVOKE byrne") == "OK"
    expect send("staff", "ENROLL visitor byrne") == "ERR exists"
    expect send("staff", "ENROLL staff eve") == "ERR bad"
    expect send("staff", "REISSUE eve") == "ERR no_account"
  })
}
