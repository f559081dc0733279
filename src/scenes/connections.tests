// Scenes about when a connection closes, and takes its draft with it.
import server/scenarios {
  checkpoint, close, send_sigterm, set_disk_fault, wait, write_bytes, write_bytes_until,
}
import ./helpers { commit, send, send_all, shows, with_server }
import ./sites { with_crop }

with scenarios

// ## Connections

test "a line that isn't a command closes the connection, and the lines after it aren't run" {
  with_server(() => {
    reply = write_bytes("stranger", "HELLO\nWEATHER 2027-03-01 12:00=5\n", 1s)
    expect reply.bytes() == "ERR unknown that isn't a command\n"
    expect reply.is_closed()
    expect send("ann", "READINGS 2027-03-01") == "OK"
  })
}

test "a line that isn't text closes the connection" {
  with_server(() => {
    reply = write_bytes("stranger", [0xff, '\n'], 1s)
    expect reply.bytes() == "ERR unknown that isn't a command\n" and reply.is_closed()
  })
}

test "a line that's too long closes the connection" {
  with_server(() => {
    expect send("ann", "9".repeat(40_000)) == "ERR long a line may have 32768 bytes"
  })
}

test "a shutdown doesn't wait for an idle client" {
  with_server(() => {
    expect send("ann", "READINGS 2027-03-01") == "OK"
    since = checkpoint()
    send_sigterm()
    expect since.exit_codes() == [0]
    expect checkpoint().at - since.at < 1000
  })
}

test "a saved change gets its OK without waiting for the requests that were sent with it" {
  with_server(() => {
    set_disk_fault(:slow(2s))
    requests = "WEATHER 2027-03-01 12:00=1\nWEATHER 2027-03-02 12:00=2\n"
    first = write_bytes_until("ann", requests, 1m, reply => not reply.bytes().is_empty())
    expect first.bytes() == "OK\n"
    expect write_bytes("ann", "", 1m).bytes() == "OK\n"
  })
}

// ## How long a draft lasts

test "a draft goes with its connection" {
  with_crop(() => {
    send_all("ann", ["EDIT schedule crop", "SET margin 0"])
    close("ann")
    expect shows("ann", "schedule crop", "margin 1.0")
  })
}

test "a draft lasts through an hour's silence, and then its client is told that it's gone" {
  with_crop(() => {
    send_all("ann", ["EDIT schedule crop"])
    wait(59m, jumps: 5)
    send_all("ann", ["SET margin 0"])
    wait(61m, jumps: 5)
    expect send("ann", "") == "ERR idle the connection timed out, and any draft is gone"
  })
}

test "a draft lasts while its client stops to look at the start of a preview" {
  with_crop(() => {
    send_all("ann", ["EDIT schedule crop", "SET margin 0"])
    _ = write_bytes_until("ann", "PREVIEW schedule crop 2027-03-01 2027-03-02 1\n", 0s, _ => true)
    wait(2m)
    expect write_bytes("ann", "", 10s).bytes().ends_with("OK\n")
    commit("ann", [])
  })
}

test "a draft lasts through an hour's silence before a request, within it or during its reply" {
  request = "PREVIEW schedule crop 2027-03-01 2027-03-02 1\n"
  sent = each(0, 1, request.size - 1, request.size)
  with_crop(() => {
    send_all("ann", ["EDIT schedule crop", "SET margin 0"])
    _ = write_bytes_until("ann", request[..sent], 0s, _ => true)
    wait(59m, jumps: 5)
    expect write_bytes("ann", request[sent..], 10s).bytes().ends_with("OK\n")
    commit("ann", [])
  })
}
