// Panels come, go and change their height as the section is drawn. The browser would then scroll by
// itself, to follow one that has moved or because the page has become too short, and the grid would
// slide under the pointer. So the page is held still while any of the grid is in the window. That
// can't wait for a stroke, since the press that begins one may first apply a typed entry.
import browser
import page

// While the page is held, this is the height in pixels that it needs to stay scrolled as it is.
pub var held_height: F64? = none

task follow_the_window {
  await next_draw()
  loop {
    @held_height = height_to_hold()
    await Window.wait_for(["scroll", "resize"])
  }
}

fn height_to_hold() -> F64? {
  (grid, whole) = (try page.rect("#board"), try page.rect("main"))
  if grid.y + grid.height <= 0.0 { return none }

  // A phone can be pulled past the page's end, which mustn't make the page longer.
  min(F64(window.inner_height) - whole.y, whole.height)
}
