// Takes reports over UDP. A datagram is a report, a space, and the report's HMAC-SHA-256 in hex.
//
// A sender's address can be forged, so only a signed datagram gets a reply, and the reply is always
// the shorter of the two. Replaying a datagram adds no counts, since a report counts once.
import codec
import error
import net
import settings { Secret }
import sha256
import sockets { Datagrams }
import tasks
import server/rules
import server/saved_state
import ./refusal { Refusal }
import ./reports { Report }
import ./state { database, State }
import ./timeline

const max_datagram_size = 512
const save_timeout = 3s

// Servers that report by the clock all do so at once, and the usual buffer holds only a few hundred
// datagrams.
const receive_buffer_size = 8 << 20

data Datagram { sender: net.Peer, bytes: List<u8> }

pub fn listen(address: net.Address) -> net.Socket {
  socket = net.listen_udp(address.host, address.port)
  if Datagrams.set_option(socket, :receive_buffer, :number(receive_buffer_size)) is :failed(_) {
    Log.line("can't enlarge the buffer for reports, so a burst of them may need to be sent again")
  }

  socket
}

// Runs until it's canceled. Each datagram gets a task of its own, so that many reports can share
// one sync of the disk.
pub fn serve(socket: net.Socket, key: Secret) {
  tasks.workers<Datagram>(
    limits: tasks.request_limits,
    () => next_datagram(socket),
    // A shutdown waits for the reports that have been received.
    datagram => tasks.uncanceled(save_timeout, () => handle_datagram(socket, key, datagram)),
  )
  if not tasks.is_canceled() { panic("the socket for reports failed") }
}

fn next_datagram(socket: net.Socket) -> tasks.Next<Datagram> {
  var bytes = List<u8>()
  match Udp.receive(socket, edit bytes, max_datagram_size) {
    :ok(_, sender) => :ok(Datagram { sender, bytes })
    :refused | :timed_out => :not_yet
    :closed | :canceled | :malformed => :done
  }
}

fn handle_datagram(socket: net.Socket, key: Secret, datagram: Datagram) {
  // Without the right signature, a datagram changes nothing and gets no reply.
  claim before saved_state.Database.change(_, _, _) { signed_text(datagram.bytes, key) is not none }
  claim before Udp.reply(_, _, _) { signed_text(datagram.bytes, key) is not none }

  // The only reply is the one that `respond` gave to the signed text.
  claim before Udp.reply(_, _, sent) {
    signed_text(datagram.bytes, key) is some(signed)
      and any respond(given) returned reply { given == signed and sent == "{reply}\n".bytes }
  }

  // The report that's recorded or lost is the one that was signed.
  claim before State.receive(_, report, _) {
    signed_text(datagram.bytes, key) is some(signed) and reports.parse(signed) == report
  }

  claim before State.record(_, report, _) {
    signed_text(datagram.bytes, key) is some(signed) and reports.parse(signed) == report
  }

  text = signed_text(datagram.bytes, key) else return

  // If the reply is lost, the server sends its report again.
  _ = Udp.reply(socket, datagram.sender, "{respond(text)}\n")
}

// Returns what comes before the signature, or none if that's missing or wrong.
fn signed_text(datagram: [u8], key: Secret) -> Str? {
  spec parts = datagram.trim_end().cut_last(' ')
  claim (result is not none)
    == (parts.1 is some(hex)
      and codec.from_hex(hex) is some(given)
      and given == sha256.hmac_of(key.expose().bytes, parts.0)
      and parts.0.utf8() is not none)
  claim if result is some(signed) { signed.bytes == parts.0 }

  (text, signature) = datagram.trim_end().cut_last(' ')
  mac = try codec.from_hex(try signature)
  if sha256.hmac(key.expose().bytes, text).matches(mac) { text.utf8() } else { none }
}

// The reply names its report, since replies can be lost or reordered too.
fn respond(text: Str) -> Text {
  claim if result.starts_with("OK") {
    reports.parse(text) is some(parsed) and save(parsed) returned _
  }

  report = reports.parse(text) else return "ERR malformed"
  subject = "{report.service} {report.server} {report.span.from}"
  save(report) catch e {
    return match e {
      Refusal(reason) => "ERR {reason.name} {subject}"
      error.Error(failure) => {
        Log.line("can't save a report: {failure}")
        "ERR down {subject}"
      }
    }
  }

  "OK {subject}"
}

fn save(report: Report) {
  // It only succeeds once the store has said that the change which recorded the report is on disk.
  claim if succeeds { last saved_state.Database.change(_, _, _) returned _ }
  claim if succeeds { State.record(report: report) returned _ }

  refusal = database.change(rules.no_caller(), (state, tx) => {
    state.receive(report, timeline.second(tx.now))
  })

  if refusal is some(reason) { fail reason }
}
