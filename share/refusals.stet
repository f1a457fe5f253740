// The refusal that tells an editor of a change, after which their next press may go through.
import calls { CallError }

// Stet gives this code too, when `check_unchanged` or `deciding_on` stops a press.
const changed_elsewhere = "changed_elsewhere"

pub fn stop_once(message: Str) -> CallError { calls.invalid(message).with_code(changed_elsewhere) }

pub fn stops_once(refusal: CallError) -> Bool { refusal.code == changed_elsewhere }
