// Posting a style, and dealing it to one wave after another.
part of showroom

import ./dealing { Candidate }

// One edit to a boutique may have to change every rotation that's running.
const max_running = 1000

pub fn Showroom.style(self, id: Str) -> Style { error.found(@styles.get(id)) }
pub fn Showroom.rotation(self, id: Str) -> Rotation { error.found(@rotations.get(id)) }
pub fn Showroom.standing(self, id: Str) -> Standing { @standings.get(id) else Standing {} }

pub fn Showroom.is_previewing(self, boutique: Str, style: Str, now: Moment) -> Bool {
  @rotations.get(style) is some(rotation) and rotation.preview_end(boutique, now) is not none
}

pub fn Showroom.has_exclusive(self, boutique: Str, style: Str) -> Bool {
  @rotations.read(style, rotation => rotation.exclusives.has(boutique)) == some(true)
}

pub fn Showroom.post_style(edit self, id: Str, style: Style, now: Moment) {
  if @rotations.all_by(it => it.ends.index).count() >= max_running {
    fail error.conflict("too many styles are in preview", code: "too_many_styles")
  }

  @styles.insert(id, style)
  @rotations.insert(id, Rotation { posted_at: now })
  @deal_next_wave(id, now)
  if @rotation(id).wave == 0 {
    fail error.conflict("no boutique carries that category at that price", code: "suits_nobody")
  }
}

// Ends the style's wave, and starts another if anyone is still waiting. A wave that starts late,
// as after an outage, still gets its full time.
pub fn Showroom.deal_next_wave(edit self, id: Str, now: Moment) {
  style = @style(id)
  var rotation = @rotation(id)
  rotation.end_wave()

  waiting = @waiting_for(style, rotation, now)
  if not waiting.is_empty() {
    chosen = Set.of(dealing.choose_wave(waiting).map(candidate => candidate.id))
    rotation.start_wave(chosen, ends: now + style.preview_hours * 1h)
    @record_standings(waiting, rotation, now)
  }

  @rotations.put(id, rotation)
}

// Ends the style's wave, and deals no more.
pub fn Showroom.withdraw_style(edit self, id: Str) {
  var rotation = @rotation(id)
  rotation.end_wave()
  @rotations.put(id, rotation)
}

// Keeps the style from the boutique's rivals, starting now.
pub fn Showroom.confirm_exclusive(edit self, style: Str, boutique: Str) {
  var rotation = @rotation(style)
  if rotation.exclusives.has(boutique) { return }

  rivals = @rivals_of(boutique)
  if rotation.exclusives.has_any(rivals) {
    fail error.conflict("a rival already has this style exclusively", code: "rival_has_exclusive")
  }

  rotation.exclusives.add(boutique)
  rotation.separate(boutique, rivals)
  @rotations.put(style, rotation)
}

fn Showroom.waiting_for(self, style: Style, rotation: Rotation, now: Moment) -> List<Candidate> {
  boutiques = @boutiques.all().to_list()
  with_exclusives = boutiques.filter(((id, _)) => rotation.exclusives.has(id))

  var waiting = List<Candidate>()
  for (id, boutique) in boutiques {
    if not style.suits(boutique.profile) or rotation.served.has(id) { continue }
    if with_exclusives.any(
      ((other_id, other)) => rivalry.are_rivals(id, boutique, other_id, other)
    ) {
      continue
    }

    standing = @standing(id)
    waiting.push(Candidate {
      id,
      boutique,
      priority: standing.priority(now),
      last_first_look: standing.last_first_look,
    })
  }

  waiting
}

// A first look is a place in a style's first wave.
fn Showroom.record_standings(edit self, waiting: [Candidate], rotation: Rotation, now: Moment) {
  for candidate in waiting {
    standing = @standing(candidate.id)
    if not rotation.holders.has(candidate.id) {
      @standings.put(candidate.id, standing.after_wait(now))
    } else if rotation.wave == 1 {
      @standings.put(candidate.id, standing.after_first_look(now))
    }
  }
}
