// Printing the crew's sheet, by the page's Print button or the browser's own.
import browser
import ./job

var is_printing = false

// While this is true, the drawing shows the plan alone.
pub live has_sheet = job.current == :procedure and (@is_printing or print_sheet.running)

task hear_printing {
  window.on_beforeprint(_ => @is_printing = true)
  window.on_afterprint(_ => @is_printing = false)
  await until false
}

pub action print_sheet() {
  skip if running

  // The page can't be redrawn during a call of print, so the sheet is drawn first. Stet's
  // `Window.print` won't do, since it prints after this action has ended.
  await next_draw()
  window.print()
}
