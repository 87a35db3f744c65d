// The ways back to a saved plan that can't be read.
import browser
import widgets/menus { MenuItem }
import ../state/studio

pub view UnreadableNotice() {
  if studio.is_unreadable {
    <p class="alert warning unreadable" role="alert">
      "The plan that was saved in this browser can’t be read, so this is the sample studio. "
      <button class="link" on.click={download(studio.unreadable_plans().last() else return)}>
        "Download the unreadable plan"
      </button>
    </p>
  }
}

// This appears each time that the menu opens, so it lists what the browser has then.
pub view UnreadableItems() {
  var texts = studio.unreadable_plans()

  for i, text in @texts key i {
    <MenuItem on.click={download(text)}>
      if @texts.size == 1 {
        "Download the unreadable plan"
      } else {
        "Download unreadable plan {i + 1} of {@texts.size}"
      }
    </MenuItem>
  }
}

fn download(text: Str) { Files.download(File([text], "studio-unreadable.json")) }
