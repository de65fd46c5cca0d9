// The canvas, which fills the window behind the controls.
import browser
import ./picture/camera { Camera }
import ./picture/scene { Backdrop, Scene }
import ./saved

pub view Stage() {
  <canvas id="gorge" role="img" aria-label="The gorge" on.mount={await animate(element)}></canvas>
}

// More pixels than this would cost more than they'd show.
const sharpest_ratio = 2.0

fn camera_for(canvas: HTMLCanvasElement) -> Camera {
  Camera.fitting(F64(max(canvas.client_width, 1)), F64(max(canvas.client_height, 1)))
    .sharpened(min(window.device_pixel_ratio, sharpest_ratio))
}

fn animate(canvas: HTMLCanvasElement) {
  loop {
    camera = camera_for(canvas)
    (pen, backdrop) = (scene.fitted_pen(canvas, camera), Backdrop(camera))
    var seconds = 0.0
    while camera_for(canvas) == camera {
      Scene.of(saved.game.bridge).paint(pen, backdrop, seconds)
      seconds = (await Window.next_frame()) / 1000.0
    }
  }
}
