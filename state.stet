// What a Pointer holds, and what holds of every call on it. The calls are in pointer.stet.
part of pointer

pub type Pointer {
  pub readonly settings: Settings,
  internal readonly desk: Desk,
  internal readonly place: Place,
  internal readonly effort: Effort,
  internal readonly heading: Heading,
  internal readonly latch: Latch,
  internal readonly bookmark: Bookmark? = none,

  // Even a movement that goes nowhere sets this. Before the first there's no push to end, so any
  // time will do.
  internal readonly last_moved_at: Duration = 0s,
}
  // The pointer is on a real pixel, which is inside any confinement.
  claim @desk.allows(@place)

  // The screen that the pointer is waiting for isn't plugged in.
  claim if @bookmark is some(waiting) { not @desk.has_screen(waiting.screen.id) }

  // A corner that's quiet is on the pointer's screen, or on the one that it's waiting for.
  claim if @latch is :fired(hot) {
    hot.screen == @desk.screens[@place.screen].id or hot.screen == @bookmark?.screen.id
  }

  // ---- What each call leaves alone

  // A call that's refused changes nothing.
  claim every pub method {
    if fails { identical(self, old self) }
  }

  claim every pub method except [configure] { @settings == old @settings }
  claim every pub method except [move] { @last_moved_at == old @last_moved_at }
  claim every pub method except [arrange, plug, unplug] {
    identical(@desk.screens, old @desk.screens)
  }

  // Unless the caller lifts it, a confinement keeps all its regions for as long as any one shows.
  claim every pub method except [confine, confine_to_rectangles, release] {
    @desk.showing_regions == desk.still_showing(old @desk.all_regions, @desk.screens)
      and (@desk.showing_regions.is_empty() or @desk.all_regions == old @desk.all_regions)
  }

  // ---- Staying put

  // Unless it's going back to a screen that has returned, the pointer stays on its pixel if it can,
  // even if its screen is moved or remeasured.
  claim every pub method except [move, warp, warp_to_point] {
    if @has_room_for(old self) and not @is_due_back(old self) {
      @position() == (old self).position()
    }
  }

  // A call that leaves the pointer on its pixel loses no part of a slow movement, or of a push on
  // an edge.
  claim every pub method except [move] {
    if @is_on_same_pixel(old self) { @place.point == old @place.point and @effort == old @effort }
  }

  // A push on a corner carries on if the pointer stays put, whatever the settings, or if it's
  // placed within that corner.
  claim every pub method except [move] {
    if (old @latch) is :pushing(push)
        and (@is_on_same_pixel(old self) or @is_in(push.on, @settings.corner_size)) {
      @latch == old @latch
    }
  }

  // The heading is forgotten just when the pointer is placed elsewhere.
  claim every pub method except [move] {
    @heading == if @place.point == old @place.point { old @heading } else { Heading() }
  }

  // ---- Going back to a screen that returns

  // Changing the screens or the confinement remembers the first place whose screen goes, and keeps
  // it until that screen is back.
  claim every pub method except [move, warp, warp_to_point] {
    first = (old @bookmark) else (old self).here()
    identical(@bookmark, if @desk.has_screen(first.screen.id) { none } else { first })
  }

  // A movement or a warp forgets the remembered place just when it ends on another pixel.
  claim every pub method except [arrange, plug, unplug, confine, confine_to_rectangles] {
    identical(@bookmark, if @position() == (old self).position() { old @bookmark } else { none })
  }

  // The pointer goes to the remembered place when its screen is back, unless that's outside the
  // confinement.
  claim every pub method {
    if @is_due_back(old self) { (old @bookmark) is some(waiting) and @is_back_at(waiting) }
  }

  // ---- A corner that's quiet after firing

  // Only a movement makes a corner quiet.
  claim every pub method except [move] {
    if @latch is :fired(hot) { (old self).has_fired(hot) }
  }

  // A corner stays quiet until the pointer has left it.
  claim every pub method {
    if @must_stay_quiet(old self) { @latch == old @latch }
  }

  // A corner stops being quiet as soon as a call that moves or places the pointer leaves it.
  claim every pub method except [configure, release] {
    if succeeds and @latch is :fired(hot) { not @has_left(hot, old self) }
  }

// The rest of this file is only for claims.
internal spec fn Pointer.current_screen(self) -> Screen { @desk.screens[@place.screen] }

// The caller is told where the pointer is, and whether it was confined before and is now free.
spec fn Pointer.is_reported(self, change: Rearrangement, before: Pointer) -> Bool {
  change.position == @position()
    and change.has_ended_confinement
      == (not before.confinement().is_empty() and @confinement().is_empty())
}

// The position is the same, and its screen hasn't been moved or remeasured, or changed resolution.
spec fn Pointer.is_on_same_pixel(self, before: Pointer) -> Bool {
  @position() == before.position()
    and @current_screen().ruler(:x) == before.current_screen().ruler(:x)
    and @current_screen().ruler(:y) == before.current_screen().ruler(:y)
}

// The screen that the pointer was on is still there with the same resolution, and the pixel that it
// was on is allowed.
internal spec fn Pointer.has_room_for(self, before: Pointer) -> Bool {
  earlier = before.current_screen()
  fits_confinement(before.position(), @confinement()) and any each in @screens() {
    each.id == earlier.id and each.columns() == earlier.columns() and each.rows() == earlier.rows()
  }
}

spec fn Pointer.is_nearest_to(self, point: Point) -> Bool {
  every other: Place {
    if @desk.allows(other) {
      @place.point.distance_squared(point) <= other.point.distance_squared(point)
    }
  }
}

// If the screen that the pointer was on has gone, it's as near to where it was as it's allowed.
internal spec fn Pointer.is_rescued(self, before: Pointer) -> Bool {
  @screens().any(each => each.id == before.position().screen) or @is_nearest_to(before.place.point)
}

// The screen that the pointer was waiting for is plugged in, and no confinement holds it back.
spec fn Pointer.is_due_back(self, before: Pointer) -> Bool {
  before.bookmark is some(waiting) and waiting.is_allowed_on(@desk)
}

internal spec fn Pointer.is_back_at(self, mark: Bookmark) -> Bool {
  mark.is_at(@current_screen(), @place.point)
}

internal spec fn Pointer.has_fired(self, hot: HotCorner) -> Bool { @latch == :fired(hot) }

// A corner was quiet before a call, and the call hasn't left it.
spec fn Pointer.must_stay_quiet(self, before: Pointer) -> Bool {
  before.latch is :fired(hot) and not @has_left(hot, before)
}

// Whether a call has left a quiet corner. It hasn't while the pointer waits for that corner's
// screen, and it has if it stopped waiting without going back.
spec fn Pointer.has_left(self, hot: HotCorner, before: Pointer) -> Bool {
  if @bookmark?.screen.id == hot.screen { return false }
  not @is_by(hot) or (before.bookmark?.screen.id == hot.screen and not @is_due_back(before))
}

// Whether the pointer is in a corner or its margin. It's ordinary code, since a law runs it.
internal fn Pointer.is_by(self, hot: HotCorner) -> Bool {
  claim result == @is_in(hot, @settings.corner_size + @settings.corner_margin)

  hot.is_near(@desk.screens[@place.screen], @place.point, @settings)
}

// Whether the pointer's pixel is within some micrometers of both of a corner's edges.
internal spec fn Pointer.is_in(self, hot: HotCorner, size: Int) -> Bool {
  hot.screen == @position().screen and @current_screen().is_in_corner(@position(), hot.corner, size)
}

// What a movement at some time starts from. If the clock has gone back, it has no push or heading.
internal spec fn Pointer.reset_if_clock_went_back(self, now: Duration) -> Pointer {
  if now >= @last_moved_at { return self }
  Pointer { ..self, effort: Effort(), heading: Heading(), latch: @latch.without_push() }
}

internal spec fn Pointer.course(self, dx: Int, dy: Int, now: Duration) -> Course {
  heading = @reset_if_clock_went_back(now).heading.after(dx, dy, now)
  Course { desk: @desk, settings: @settings, now, dx, dy, heading }
}
