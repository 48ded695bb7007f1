// Helpers that several modules' tests share.
import ./desktop { Window }
import ./geometry { Rect }
import ./scene { Scene }

pub fn window(frame: Rect, min_width: Int = 1, min_height: Int = 1, priority: Int = 0) -> Window {
  Window { name: "window", frame, min_width, min_height, priority }
}

pub fn scene_of(area: Rect, windows: [Window]) -> Scene {
  Scene(area, windows, List.filled_by(windows.size, index => Size(index)))
}
