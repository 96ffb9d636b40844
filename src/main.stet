// relay --listen HOST:PORT [--time-limit DURATION]
//
// Streams callers' documents through chains of the converters that have dialed in.
// CALLER_TOKENS and CONVERTER_TOKENS each hold `name:token` pairs, separated by commas.

import cli
import net
import runtime
import shared_state
import tasks
import server/config
import server/listener
import ./relay { Hub, Relay }
import ./room { Door, Room }
import ./shutdown
import ./stream
import ./talk

// These are the only ways into and out of a document, so their claims cover every byte.
claim never uses Relay.write except [stream.read_data]
claim never uses Relay.finish except [stream.read_frames]
claim never uses Relay.next_message except [stream.write_messages]

// A converter retires, or reports a loss, only on its own word.
claim never uses Relay.retire except [stream.read_frames]
claim never uses Relay.report_loss except [stream.read_frames]

// No wait may take a reset for a close.
claim never uses listener.Connection.wait_for except [stream.wait_unless_reset]

type TimeLimit = Duration where it > 0s

data Options is cli.Cli {
  listen: net.Address,          // where callers and converters connect
  time_limit: TimeLimit = 10m,  // how long one document may take, once it has its converters
}

fn main() {
  Options { listen: address, time_limit } = cli.read<Options>("relay")
  tokens = talk.Tokens {
    callers: config.tokens_from_env("CALLER_TOKENS"),
    converters: config.tokens_from_env("CONVERTER_TOKENS"),
  }

  with Hub = relay.new(time_limit, runtime.read(:memory_limit)),
      Door = Room(talk.options.effective_max_connections()) {
    has_listened = listener.serve(
      address.host,
      address.port,
      talk.options,
      port => Console.line("listening on {address.line_with_port(port)}"),
      connection => talk.handle_connection(edit connection, tokens),
      talk.send_goodbye,
      background: keep_watch,
    )
    if not has_listened { tasks.quit(1) }
  }
}

fn keep_watch() {
  while tasks.sleep(1s) is :woke {
    now = Clock.monotonic()
    shared_state.change(Hub, (state, tx) => state.expire(edit tx, now))
    shutdown.sweep()
  }
}
