// Confirming that a boutique has a style to itself, among its rivals.
part of showroom

pub fn Showroom.has_exclusive(self, boutique: Str, style: Str) -> Bool {
  @rotations.read(style, rotation => rotation.exclusives.has(boutique)) == some(true)
}

// Keeps the style from the boutique's rivals, starting now.
pub fn Showroom.confirm_exclusive(edit self, style: Str, boutique: Str) {
  claim if succeeds and (old self).keeps_rivals_apart() { @keeps_rivals_apart() }
  claim @keeps_exclusives(old self)
  claim if succeeds {
    @is_exclusive_to(boutique, style) and @honors_exclusives(old self)
  }

  // It's only refused for a rival's exclusive or confirmed order.
  claim if @rotations.row(style) is not none and @boutiques.row(boutique) is not none and fails {
    any rival: Text {
      (@is_exclusive_to(rival, style) or @has_confirmed_order(rival, style))
        and compete(@boutiques, boutique, rival)
    }
  }

  var rotation = @rotation(style)
  if rotation.exclusives.has(boutique) { return }

  rivals = @rivals_of(boutique)
  rotation.check_no_exclusive(rivals)
  if rivals.any(rival => @is_confirmed(rival, style)) {
    fail error.conflict("a rival's order for this style is confirmed", code: "rival_has_order")
  }

  rotation.add_exclusive(boutique, rivals)
  @rotations.put(style, rotation)
}
