// The change record, which decides whether the edition that a clerk worked from is stale.
//
// It starts at some edition, and has an entry for each district that an amendment or a rename has
// named since. Nothing is known of what came before, so every district counts as changed at the
// start. A load starts it again, and so does dropping it. Entries from before the start mean
// nothing, and are cleared away afterward.
part of state

fn key_of(district: District) -> (Text, Text) { (district.kind.name, district.name) }

fn State.record_start(self) -> Int { @edition - @recorded_editions }

// Call this once the edition that changes the district is the latest.
fn State.record_change_to(edit self, district: District) { @record.put(key_of(district), @edition) }

// The latest edition that counts as having changed the district.
fn State.last_change(self, district: District) -> Int {
  if @record.get(key_of(district)) is some(number) {
    max(number, @record_start())
  } else {
    @record_start()
  }
}

// Editions that never existed are stale too. Those below 1 are older than any load.
pub fn State.is_stale(self, amendment: Amendment, worked_from: Int) -> Bool {
  worked_from > @edition
    or amendment.targets.any(target => @last_change(target.district) > worked_from)
}

// No district is on record as changed by an edition that's still to come.
spec fn State.has_only_past_changes(self) -> Bool {
  @recorded_editions >= 0 and every key: (Text, Text) {
    if @record.row(key) is some(number) { number <= @edition }
  }
}

// The change that made the latest edition named the district, so all earlier ones are stale for it.
spec fn State.has_just_named(self, district: District) -> Bool {
  @record.row(key_of(district)) == @edition
}

// How many entries it has, including old ones that haven't been cleared.
pub fn State.record_size(self) -> Int { @record.size() }

// Frees the record's memory, for a load that needs it. Every earlier edition becomes stale for
// every district, as the load is about to make it.
pub fn drop_record(_staff: Staff) {
  database.change(rules.no_caller(), (state, _) => state.restart_record())
  clear_old_entries()
}

fn State.restart_record(edit self) {
  claim every district: District { @last_change(district) >= @edition }

  @recorded_editions = 0
}

// There may be millions, which is more than one change to the store can remove.
fn clear_old_entries() {
  if database.state().record_size() == 0 { return }

  parts = database.state().record.split(:all)
  for part in parts {
    database.change(rules.no_caller(), (state, _) => state.clear_old_entries_in(part))
  }
}

fn State.clear_old_entries_in(edit self, part: store.Range<(Text, Text)>) {
  claim identical(self, State { ..old self, record: @record })
  claim every district: District { @last_change(district) == (old self).last_change(district) }
  claim if (old self).has_only_past_changes() { @has_only_past_changes() }

  for key in @record.keys_in(part) {
    if @record.get(key) is some(number) and number <= @record_start() { @record.remove(key) }
  }
}
