// When the server hangs up, and how many connections a token may have.
import server/scenarios { close, wait }
import ../main { enroll, expect_last_reply, log_in, send, staff_token, with_server }

with scenarios

test "a line that isn't a command closes the connection, and the lines after it aren't run" {
  with_server(() => {
    expect_last_reply("staff", "HELLO\nPLACE north gate", "ERR unknown")
    log_in("again", staff_token)
    expect send("again", "PLACES") == "OK 0"
  })
}

test "a line that's too long closes the connection" {
  with_server(() => expect_last_reply("staff", "PLACE {"a".repeat(3_000)} gate", "ERR long"))
}

test "a connection has to begin with a good token" {
  with_server(() => {
    expect_last_reply("stranger", "PLACES", "ERR login")
    expect_last_reply("guesser", "LOGIN guess\nPLACES", "ERR login")
  })
}

test "a token can have 64 connections at once, and staff can have more" {
  with_server(() => {
    token = enroll(each("family", "visitor"), "eve")
    for i in 1..64 { log_in("eve {i}", token) }
    expect_last_reply("one too many", "LOGIN {token}\nPLACES", "ERR busy")
    expect send("eve", "PLACES") == "OK 0"

    close("eve")
    wait(1s)
    log_in("in its place", token)
    log_in("new phone", send("staff", "REISSUE eve").trim_prefix("OK "))
    for i in 0..100 { log_in("staff {i}", staff_token) }
  })
}

test "a phone that loses its connection every ten seconds can always sign in again" {
  with_server(() => {
    token = enroll("visitor", "vic")
    for i in 0..150 {
      wait(10s)
      log_in("lost {i}", token)
    }
  })
}
