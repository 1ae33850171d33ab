// A storage slot sets aside any text that it couldn't read in full, under keys of its own. What's
// forgotten has to go from those too.
pub fn erase_hidden_copies(slot_key: Str) {
  for ending in ["unread", "replaced"] { _ = Storage.set(:local, "{slot_key}.{ending}", none) }
}
