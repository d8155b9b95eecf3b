part of diagram

// The edits that add, rename, remove and merge events.

// Refuses a new name that would read like another event with a condition or an action. This is for
// prompts alone, since a file may have such an event already.
pub fn Diagram.check_event_name(self, typed_name: Str) {
  name = clean_name(typed_name)
  is_label = name.has('[') or name.has(']') or name.contains(" / ")
  if is_label and not @events.has(name) { fail Refusal.label_as_event }
}

pub fn Diagram.add_event(edit self, typed_name: Str) {
  name = clean_name(typed_name)
  if @events.has(name) { fail Refusal.event_exists(name) }

  @events.push(name)
}

pub fn Diagram.rename_event(edit self, index: Size, typed_name: Str) {
  name = clean_name(typed_name)
  if @events.has(name) and @events[index] != name { fail Refusal.event_exists(name) }

  former = replace(edit @events[index], name)
  prove every event in old @events { event == former or @events.has(event) }
  @states = @states.map(state => State {
    ..state,
    arrows: state.arrows.map(arrow => if arrow.event == former {
      Arrow { ..arrow, event: name }
    } else {
      arrow
    }),
  })
}

// Removes the event's arrows too.
pub fn Diagram.remove_event(edit self, index: Size) {
  event = @events.remove(index)
  for edit state in @states { state.arrows.retain(arrow => arrow.event != event) }
}

// Gives one event's arrows to another, and removes its column.
pub fn Diagram.merge_event(edit self, index: Size, into: Size) {
  require index < @events.size and into < @events.size and index != into
  claim fails
    == ((old self).facts_for((old @events)[into])
        .union((old self).facts_for((old @events)[index])).size
      > max_facts)
  claim if fails { self == old self }

  // Only its column goes, and nothing that an arrow said is lost or made up.
  claim if succeeds {
    @events == (old @events)[..index] + (old @events)[index + 1..]
      and is_merge(old @states, @states, (old @events)[index], (old @events)[into])
  }

  name = @events[into]
  if @facts_for(name).union(@facts_for(@events[index])).size > max_facts {
    fail Refusal.too_many_facts(name)
  }

  former = @events.remove(index)
  @states = @states.map(state => State { ..state, arrows: merged(state.arrows, former, name) })
}

// Returns a box's arrows, with those for `former` given to `event`. A box can't have two copies of
// an arrow, so the older one stands for both.
fn merged(arrows: [Arrow], former: Str, event: Str) -> List<Arrow> {
  claim are_merged(arrows, result, former, event)

  var kept = List<Arrow>()
  for done, arrow in arrows {
    // The arrows that are kept say just what those that are done did.
    invariant are_merged(arrows[..done], kept, former, event)

    renamed = if arrow.event == former { Arrow { ..arrow, event } } else { arrow }
    if renamed.event != event or not kept.any(older => older.is_copy_of(renamed)) {
      kept.push(renamed)
    }
  }

  kept
}
