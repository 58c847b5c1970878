// Putting a picture on a canvas.
import browser
import ./art/picture { Picture }

pub fn show(canvas: HTMLCanvasElement, picture: Picture) {
  pen = canvas.get_context("2d") else return
  image = ImageData(picture.width, picture.height)
  image.data.update((edit bytes) => picture.write_rgba(edit bytes))
  pen.put_image_data(image, 0, 0)
}

// A small picture that decorates the words beside it. It's painted once, when it appears.
pub view Drawing(picture: Picture) {
  <canvas
    width={picture.width}
    height={picture.height}
    aria-hidden="true"
    on.mount={show(element, picture)}
  ></canvas>
}
