// Draws whichever form is open.
import ../state/editor
import ./clamping_form { ClampingForm }
import ./cut_form { CutForm }
import ./surface_form { SurfaceForm }
import ./tool_form { ToolForm }

pub view Forms() {
  subject = editor.subject else return

  match subject {
    :cut(cut) => <CutForm key={cut.id} original={cut}/>
    :tool(tool) => <ToolForm key={tool.id} original={tool}/>
    :clamping(clamping) => <ClampingForm key={clamping.id} original={clamping}/>
    :surface(surface) => <SurfaceForm key={surface.id} original={surface}/>
  }
}
