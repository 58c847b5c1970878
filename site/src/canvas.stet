// Putting a picture on a canvas.
import browser
import ./art/picture { Picture }

pub fn show(canvas: HTMLCanvasElement, picture: Picture) {
  pen = canvas.get_context("2d") else return
  image = ImageData(picture.width, picture.height)
  image.data.update((edit bytes) => picture.write_rgba(edit bytes))
  pen.put_image_data(image, 0, 0)
}

// The browser wipes every canvas when its graphics restart, as they do after a driver fails.
fn keep_showing(canvas: HTMLCanvasElement, picture: Picture) {
  show(canvas, picture)
  canvas.on_contextrestored(_ => show(canvas, picture))
}

// A small picture that decorates the words beside it. It keeps the one that it appeared with.
pub view Drawing(picture: Picture) {
  <canvas
    width={picture.width}
    height={picture.height}
    aria-hidden="true"
    on.mount={keep_showing(element, picture)}
  ></canvas>
}
