// The client's side of an association, on a connection that the meter opened.
import settings
import server/listener { Connection }
import /share/wrapper { Frame, management_device }
import ./association
import ./blocks { Block, Reassembly }
import ./fault { Fault }
import ./get { Attribute, InvokeId, Response }

// A meter may send these at any time, and many announce themselves with one as they connect.
const data_notification_tag = 0x0f
const event_notification_tag = 0xc2

pub data Login { address: u16, password: settings.Secret? }

pub type Client { address: u16, last_id: InvokeId = 0 }

pub fn associate(edit connection: Connection, login: Login) -> Client fails Fault {
  client = Client { address: login.address }
  response = client.exchange(edit connection, association.request(login.password?.expose()))
  association.check_response(response)
  client
}

// Returns the whole of an attribute's value, however many blocks it takes.
pub fn Client.get(edit self, edit connection: Connection, attribute: Attribute) -> List<u8>
    fails Fault {
  // **A value with a missing block is never returned,** whatever the meter sends.
  claim if succeeds {
    is_whole_value(get.parse_response.calls.map(call => call.result), result)
  }

  @last_id = (@last_id + 1) % 16
  var request = get.request(@last_id, attribute), reassembly = Reassembly(), has_blocks = false
  loop {
    spec replies = get.parse_response.calls.map(call => call.result)

    invariant replies.size == reassembly.received().size and has_blocks == (replies.size > 0)
    invariant every index, block in reassembly.received() {
      replies[index] is some(:part(sent)) and sent == block and not block.is_last
    }

    match take get.parse_response(@last_id, @exchange(edit connection, request)) {
      :whole(value) => {
        if has_blocks { fail Fault.malformed("series of blocks") }
        return value
      }
      :part(block) => {
        has_blocks = true
        request = get.request_next(@last_id, block.number)
        reassembly.add(block)
        if reassembly.whole() is some(value) {
          spec sent = get.parse_response.calls.map(call => call.result)
          prove every index, each_block in reassembly.received() {
            bytes_in(sent[index]) == each_block.bytes
          }

          prove value == sent.flat_map(reply => bytes_in(reply)) by {
            same_bytes(sent, reassembly.received())
          }

          return value
        }
      }
    }
  }
}

// Closing the connection ends the association too, so it doesn't matter how the meter answers.
pub fn Client.release(self, edit connection: Connection) {
  _ = @exchange(edit connection, association.release_request) catch _ { return }
}

fn Client.exchange(self, edit connection: Connection, request: [u8]) -> List<u8> fails Fault {
  {
    connection.send(
      Frame { source: @address, destination: management_device, apdu: request }.bytes()
    )
    var frame = wrapper.receive(edit connection)
    while is_notification(frame.apdu) { frame = wrapper.receive(edit connection) }
    if frame.source != management_device or frame.destination != @address {
      fail Fault.wrong_address
    }

    frame.apdu
  } catch e {
    match e {
      Fault(fault) => fail fault
      wrapper.NotDlms(_) => fail Fault.not_dlms
      listener.EndReason(reason) => fail Fault.cut_off(reason)
    }
  }
}

fn is_notification(apdu: [u8]) -> Bool {
  apdu.first() is some(tag) and (tag == data_notification_tag or tag == event_notification_tag)
}

// ## The terms of the claims

spec fn bytes_in(reply: Response?) -> [u8] {
  match reply {
    some(:whole(value)) => value
    some(:part(block)) => block.bytes
    none => []
  }
}

// Whether the value came in one reply, or else in a series of blocks that has each number from 1
// and ends with the only one that's marked as the last.
spec fn is_whole_value(replies: [Response?], value: [u8]) -> Bool {
  is_series = every index, reply in replies {
    reply is some(:part(block))
      and block.number == index + 1
      and block.is_last == (index == replies.size - 1)
  }

  replies.size > 0
    and (is_series or (replies.size == 1 and replies[0] is some(:whole(_))))
    and value == replies.flat_map(reply => bytes_in(reply))
}

proof fn same_bytes(replies: [Response?], blocks: [Block]) {
  require replies.size == blocks.size
  require every index, block in blocks { bytes_in(replies[index]) == block.bytes }
  claim replies.flat_map(reply => bytes_in(reply)) == blocks.flat_map(block => block.bytes)
}
