// The album, which has a picture of each party's first crossing.
import browser
import widgets/dialog
import ./picture/camera { Camera }
import ./picture/geometry { at }
import ./picture/scene { Backdrop, Scene }
import ./rules/crossing { Party }
import ./rules/game { Photo }
import ./story

pub view Album(photos: [Photo], can_look_back: Bool, on.close, on.look_back) {
  <dialog.Dialog class="paper light album" aria-label="Album" on.close={on.close()}>
    <h2 tabindex="-1" autofocus>"The village album"</h2>
    <ol>
      for party in Party.all {
        <li>
          match photos.get(Int(party)) {
            some(photo) => <Print photo={photo}/>
            none => <Blank party={party}/>
          }
        </li>
      }
    </ol>
    <footer>
      <button disabled={not can_look_back} on.click={on.look_back()}>"Watch it grow"</button>
      <button class="primary" on.click={on.close()}>"Close"</button>
    </footer>
  </dialog.Dialog>
}

pub view NewPhoto(photo: Photo, on.close, on.look_back) {
  <dialog.Dialog
    class="paper light new-photo"
    aria-label="A new page in the album"
    on.close={on.close()}
  >
    <Print photo={photo}/>
    <p class="outcome">
      if photo.crossing.party == :village {
        generations = story.generation_in(photo.year).with_noun("generation", "generations")
        "You grew a bridge for the whole village in {photo.year} years, over {generations}."
      } else {
        "Another neighbor comes to help, so each year has one more day of work."
      }
    </p>
    <footer>
      if photo.crossing.party == :village {
        <button on.click={on.look_back()}>"Watch it grow"</button>
      }
      <button class="primary" autofocus on.click={on.close()}>"Keep growing"</button>
    </footer>
  </dialog.Dialog>
}

view Print(photo: Photo) {
  party = photo.crossing.party

  <figure key={photo.year}>
    <canvas
      role="img"
      aria-label="{story.title_of(party)} on the bridge"
      on.mount={
        develop(element, photo)

        // A canvas comes back blank after the browser has reset its graphics.
        element.on_contextrestored(_ => develop(element, photo))
      }
    ></canvas>
    <figcaption>
      <h3>{story.photo_title_of(party)}</h3>
      <small>"Year {photo.year}, when {story.keeper_in(photo.year)} kept the bridge"</small>
      <p>{story.memory_of(party)}</p>
    </figcaption>
  </figure>
}

view Blank(party: Party) {
  <div class="blank">
    <h3>{story.title_of(party)}</h3>
    <small>"will cross when the bridge bears {party.load} kg"</small>
  </div>
}

// The larger the party, the further back the photographer stands.
fn camera_for(party: Party) -> Camera {
  (width, height) = (1120.0, 700.0)
  scale = width / (330.0 + 160.0 * F64(Int(party)))
  Camera { width, height, scale, origin: at(width / 2.0, height * 0.53) }
}

fn develop(canvas: HTMLCanvasElement, photo: Photo) {
  var backdrop = Backdrop(camera_for(photo.crossing.party))
  pen = scene.fitted_pen(canvas, backdrop.camera)
  Scene.of_crossing(photo.year, photo.crossing, 0.5).paint(pen, edit backdrop, 0.0)
}
