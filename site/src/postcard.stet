// A picture of the finished village, to keep or to send to a friend.
import browser
import ./rules/ending { headline, small_print }
import ./rules/ship { Fate }
import ./rules/village_number { village_name }
import ./rules/voyage { Voyage }
import ./scene/camera { Camera }
import ./scene/paint { Pen, box }
import ./scene/scene { Scene }

const width = 1600
const height = 1040
const picture_height = 880.0

pub fn download(voyage: Voyage, fate: Fate) {
  canvas = document.create_element("canvas")
  canvas.width = width
  canvas.height = height
  pen = canvas.get_context("2d") else return
  box(pen, "#080a1c", 0.0, 0.0, F64(width), picture_height)
  pen.save()
  Camera { width: F64(width), height: picture_height }.aim(pen)
  Scene.settled(voyage).draw(pen, voyage)
  pen.restore()
  draw_caption(pen, voyage, fate)
  canvas.to_blob(found => {
    if found is some(blob) { Files.download(File([blob], "village-under-thrust.png")) }
  })
}

fn draw_caption(pen: Pen, voyage: Voyage, fate: Fate) {
  // No test can read the words back from the pixels.
  claim write(text: headline(voyage.ship, fate)) called
  claim write(text: small_print(voyage)) called
  claim write(text: village_name(voyage.number)) called

  box(pen, "#f6ecd6", 0.0, picture_height, F64(width), F64(height) - picture_height)
  pen.fill_style = "#33150a"
  pen.font = "bold 50px Georgia, serif"
  write(pen, headline(voyage.ship, fate), 50, picture_height + 72.0)
  pen.font = "italic 30px Georgia, serif"
  write(pen, small_print(voyage), 50, picture_height + 122.0)
  pen.text_align = :right
  write(pen, "The Village Under Thrust", width - 50, picture_height + 122.0)
  pen.font = "bold 36px Georgia, serif"
  write(pen, village_name(voyage.number), width - 50, picture_height + 72.0)
}

// A claim can't name the browser's own call.
fn write(pen: Pen, text: Str, x: Int, y: F64) { pen.fill_text(text, x, y) }
