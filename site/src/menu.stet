// The buttons for the album, the help and the sound.
import icons { Icon }
import ./orders { obey }
import ./sounds

pub view Menu() {
  <nav class="panel" aria-label="Game">
    <button class="ghost small" aria-label="Album" on.click={obey(:open(:album))}>
      <Icon name={icons.book_image}/>
      "Album"
    </button>
    <button class="ghost small" aria-label="Help" on.click={obey(:open(:help))}>
      <Icon name={icons.circle_question_mark}/>
      "Help"
    </button>
    <button
      class="ghost small icon"
      aria-label="Sound"
      data-tip="Sound"
      aria-pressed={sounds.is_on}
      on.click={sounds.toggle()}
    >
      <Icon name={if sounds.is_on { icons.volume_2 } else { icons.volume_x }}/>
    </button>
  </nav>
}
