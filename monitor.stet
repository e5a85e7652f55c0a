// Makes screens from what a system says of its monitors.
import ./geometry { Length }
import ./layout { LayoutRect }
import ./placement { Panel }
import ./problem { Problem, ScreenId }
import ./screen { Screen }

// The picture's width and height, and the bezel around it, are in micrometers. Give a width or a
// height of 0 if the system doesn't know the size.
pub data Monitor {
  id: ScreenId,
  columns: Int,
  rows: Int,
  width: Int,
  height: Int,
  bezel: Int = 0,
  rectangle: LayoutRect,
}

// A monitor of unknown size is taken to have this many units to an inch.
const units_per_inch = 96
const inch = 25_400

pub fn screens_of(monitors: [Monitor]) -> List<Screen> fails Problem {
  panels = panels_of(monitors)
  (lefts, tops) = placement.place(panels)
  var screens = List<Screen>()
  for index, monitor in monitors {
    screens.push(monitor.screen_at(lefts[index], tops[index], panels[index]))
  }

  screens
}

fn panels_of(monitors: [Monitor]) -> List<Panel> fails Problem {
  if monitors.is_empty() { fail :no_screens }
  var panels = List<Panel>()
  for index, monitor in monitors {
    panel = monitor.panel()
    for other, earlier in monitors[..index] {
      if earlier.id == monitor.id { fail :repeated_screen(monitor.id) }
      if panels[other].area.overlaps(panel.area) {
        fail :overlapping_rectangles(earlier.id, monitor.id)
      }
    }

    panels.push(panel)
  }

  panels
}

fn Monitor.panel(self) -> Panel fails Problem {
  if @width < 0 or @height < 0 or @bezel < 0 { fail :negative_length(@id) }
  area = @rectangle.checked() else fail :bad_rectangle(@id)
  (across, down) = if @width == 0 or @height == 0 {
    (@rectangle.width * inch / units_per_inch, @rectangle.height * inch / units_per_inch)
  } else if @is_turned() {
    (@height, @width)
  } else {
    (@width, @height)
  }

  width = Length.of(across) else fail :bad_size(@id)
  height = Length.of(down) else fail :bad_size(@id)
  Panel { area, width, height, bezel: @bezel }
}

// A monitor that's turned on its side still reports the size that it was built with.
fn Monitor.is_turned(self) -> Bool {
  (@width > @height and @rows > @columns) or (@height > @width and @columns > @rows)
}

fn Monitor.screen_at(self, x: i128, y: i128, panel: Panel) -> Screen fails Problem {
  left = Int.of(x) else fail :bad_size(@id)
  top = Int.of(y) else fail :bad_size(@id)
  var screen = Screen(@id, @columns, @rows, left, top, panel.width, panel.height)
  screen.set_rectangle(@rectangle)
  screen
}
