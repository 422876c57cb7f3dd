// Draws whichever form is open.
import ../state/editor
import ./cut_form { CutForm }

pub view Forms() {
  subject = editor.subject else return

  match subject {
    :cut(cut) => <CutForm key={cut.id} original={cut}/>
  }
}
