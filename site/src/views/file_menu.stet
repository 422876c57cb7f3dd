import icons { Icon }
import uploads
import widgets/menus { Menu, MenuItem }
import ../rules/examples
import ../state/files

pub view FileMenu() {
  <Menu class="ghost" aria-label="New job">
    view label() {
      <Icon name={icons.file_plus}/>
      <span>"New"</span>
    }
    <MenuItem on.click={files.start(examples.blank())}>"A blank job"</MenuItem>
    <MenuItem on.click={files.start(examples.hinge_bracket())}>"Example: a hinge bracket"</MenuItem>
    <MenuItem on.click={files.start(examples.faulty_clip())}>
      "Example: a clip with two mistakes"
    </MenuItem>
  </Menu>
  <uploads.FileButton
    class="ghost"
    aria-label="Open a job"
    accept=".json,application/json"
    multiple={false}
    on.files={for file in value { files.open(file) }}
  >
    <Icon name={icons.folder_open}/>
    <span>"Open"</span>
  </uploads.FileButton>
  <button class="ghost" aria-label="Download the job" on.click={files.download()}>
    <Icon name={icons.download}/>
    <span>"Download"</span>
  </button>
}
