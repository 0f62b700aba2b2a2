// Bringing a store from the release before fingerprints up to date, at its first new change.
part of engine

// Logs a fingerprint of each page that the release before fingerprints wrote, so that they're
// durable as soon as the next change is. They can only be taken on trust, so a run that just reads
// doesn't take them.
fn Engine.fingerprint_old_pages(edit self) {
  claim if succeeds and (old self).is_sound() { @is_sound() }

  var taken: Fingerprints = Map()
  for number in 0..@tables.page_count {
    if not @tables.fingerprints.has(number) and not @tables.dirty.has(number) {
      taken[number] = @cache.read_fingerprint(number, @log.next)
    }
  }

  if not taken.is_empty() {
    _ = @append(:old_pages(taken))
    @cache.add_fingerprints(taken)
  }

  @has_all_fingerprints = true
}
