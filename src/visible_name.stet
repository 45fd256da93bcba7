// A name is shown inside sentences, where a hidden character could turn the figures round. This
// isn't in UserName's `where`, which the names that are already saved have to meet.
import calls
import server/account

pub fn check(name: Str) {
  if not account.is_visible_name(name.trim()) {
    fail calls.invalid("This has characters that don't show. Type it again.", field: "name")
  }
}
