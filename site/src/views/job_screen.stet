// The screen on which the job itself is written.
import ./cut_list { CutList }
import ./equipment { ClampingList, SurfaceList, ToolList }
import ./job_settings { JobSettings }

pub view JobScreen() {
  <div class="job">
    <CutList/>
    <div class="side">
      <JobSettings/>
      <ClampingList/>
      <SurfaceList/>
      <ToolList/>
    </div>
  </div>
}
