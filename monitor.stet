// Makes screens from what a system says of its monitors.
import ./desk
import ./geometry { Length }
import ./layout { LayoutRect }
import ./placement { Panel }
import ./problem { Problem, ScreenId }
import ./screen { Screen }

// The picture's width and height, and the bezel around it, are in micrometers. Give a width or a
// height of 0 if the system doesn't know the size.
pub data Monitor {
  id: ScreenId,
  columns: Int,
  rows: Int,
  width: Int,
  height: Int,
  bezel: Int = 0,
  rectangle: LayoutRect,
}

// A monitor of unknown size is taken to have this many units to an inch.
const units_per_inch = 96
const inch = 25_400

pub fn screens_of(monitors: [Monitor]) -> List<Screen> fails Problem {
  claim if succeeds {
    are_screens_for(result, monitors) and desk.can_stand_together(result)
  }

  panels = panels_of(monitors)
  (lefts, tops) = placement.place(panels)
  var screens = List<Screen>()
  for index, monitor in monitors {
    invariant screens.size == index and every i in 0..index {
      monitors[i].is_shown_by(screens[i])
        and screens[i].left() == lefts[i]
        and screens[i].top() == tops[i]
    }

    screens.push(monitor.screen_at(lefts[index], tops[index], panels[index]))
  }

  screens
}

fn panels_of(monitors: [Monitor]) -> List<Panel> fails Problem {
  claim if succeeds { monitors.size > 0 and are_panels_for(result, monitors) }

  if monitors.is_empty() { fail :no_screens }
  var panels = List<Panel>()
  for index, monitor in monitors {
    invariant are_panels_for(panels, monitors[..index])

    panel = monitor.panel()
    for other, earlier in monitors[..index] {
      if earlier.id == monitor.id { fail :repeated_screen(monitor.id) }
      if panels[other].area.overlaps(panel.area) {
        fail :overlapping_rectangles(earlier.id, monitor.id)
      }
    }

    panels.push(panel)
  }

  panels
}

fn Monitor.panel(self) -> Panel fails Problem {
  claim if succeeds { @has_panel(result) }

  if @width < 0 or @height < 0 or @bezel < 0 { fail :negative_length(@id) }
  area = @rectangle.checked() else fail :bad_rectangle(@id)
  (across, down) = if @width == 0 or @height == 0 {
    (@rectangle.width * inch / units_per_inch, @rectangle.height * inch / units_per_inch)
  } else if @is_turned() {
    (@height, @width)
  } else {
    (@width, @height)
  }

  width = Length.of(across) else fail :bad_size(@id)
  height = Length.of(down) else fail :bad_size(@id)
  Panel { area, width, height, bezel: @bezel }
}

// A monitor that's turned on its side still reports the size that it was built with.
fn Monitor.is_turned(self) -> Bool {
  (@width > @height and @rows > @columns) or (@height > @width and @columns > @rows)
}

fn Monitor.screen_at(self, x: i128, y: i128, panel: Panel) -> Screen fails Problem {
  proved require @has_panel(panel)
  claim if succeeds {
    @is_shown_by(result) and result.left() == x and result.top() == y
  }

  left = Int.of(x) else fail :bad_size(@id)
  top = Int.of(y) else fail :bad_size(@id)
  var screen = Screen(@id, @columns, @rows, left, top, panel.width, panel.height)
  screen.set_rectangle(@rectangle)
  screen
}

// The rest of this file is only for claims. Each monitor has its screen, and one that's wholly left
// of or above another in the layout is so on the desk, with at least both bezels between them.
pub spec fn are_screens_for(screens: [Screen], monitors: [Monitor]) -> Bool {
  screens.size == monitors.size and every i, a in monitors {
    a.is_shown_by(screens[i]) and every j, b in monitors {
      bezels = a.bezel + b.bezel
      is_left = a.rectangle.left + a.rectangle.width <= b.rectangle.left
      is_above = a.rectangle.top + a.rectangle.height <= b.rectangle.top
      (not is_left or screens[i].left() + screens[i].width() + bezels <= screens[j].left())
        and (not is_above or screens[i].top() + screens[i].height() + bezels <= screens[j].top())
    }
  }
}

spec fn Monitor.is_shown_by(self, screen: Screen) -> Bool {
  screen.id == @id
    and (screen.columns() == @columns and screen.rows() == @rows)
    and screen.rectangle() == @rectangle
    and @measures(screen.width(), screen.height())
}

spec fn Monitor.measures(self, width: Int, height: Int) -> Bool {
  if @width == 0 or @height == 0 {
    width == @rectangle.width * 25_400 / 96 and height == @rectangle.height * 25_400 / 96
  } else if (@width - @height).sign() * (@columns - @rows).sign() < 0 {
    width == @height and height == @width
  } else {
    width == @width and height == @height
  }
}

spec fn Monitor.has_panel(self, panel: Panel) -> Bool {
  LayoutRect.of(panel.area) == @rectangle
    and panel.bezel == @bezel
    and @measures(panel.width, panel.height)
}

spec fn are_panels_for(panels: [Panel], monitors: [Monitor]) -> Bool {
  panels.size == monitors.size and every i, monitor in monitors {
    monitor.has_panel(panels[i]) and every j in 0..i {
      monitors[j].id != monitor.id and not panels[j].area.overlaps(panels[i].area)
    }
  }
}
