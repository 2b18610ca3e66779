// Who may do what.
import net
import server/auth_throttle
import server/config
import server/saved_state
import ./protocol { Refusal, Request }

// A token is named either for the one sheet that it supplies, or with this prefix for a reader.
const reader_prefix = "reader/"

// Returns the name of the token's holder.
pub fn check(socket: net.Conn, request: Request, tokens: config.Tokens) -> Text {
  // The answer can't depend on any sheet, not even on whether there is one.
  claim never uses saved_state.Store

  claim if succeeds {
    auth_throttle.verify_token_text(_, request.token, _) returned :valid(result)
      and is_allowed(result, request)
  }

  match auth_throttle.verify_token_text(socket, request.token, tokens) {
    :valid(holder) if is_allowed(holder, request) => holder
    :valid(_) | :invalid => fail Refusal.denied
    :try_later => fail Refusal.busy
  }
}

pub fn is_reader(holder: Str) -> Bool { holder.starts_with(reader_prefix) }

fn is_allowed(holder: Str, request: Request) -> Bool {
  // Only a sheet's own supplier may replace it, and no other supplier may read it.
  claim if result and request.action is :send(_) {
    holder == request.sheet and not holder.starts_with(reader_prefix)
  }

  claim if result and holder != request.sheet { holder.starts_with(reader_prefix) }

  // A supplier may do anything with its own sheet, and a reader may read any.
  claim if holder == request.sheet and not holder.starts_with(reader_prefix) { result }
  claim if holder.starts_with(reader_prefix) and request.action is not :send(_) { result }

  if not is_reader(holder) { return holder == request.sheet }

  match request.action.intent() {
    :status | :history | :fetch(_) | :changes(_) => true
    :send(_) => false
  }
}
