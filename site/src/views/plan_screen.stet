// The screen on which the levels are nested, and the run that comes of it is shown.
import ./advice { Advice }
import ./machine_panel { MachinePanel }
import ./nesting_bar { NestingBar }
import ./outline_panel { OutlinePanel }
import ./timeline { Timeline }
import ./totals { Totals }

pub view PlanScreen() {
  <div class="plan">
    <div class="top"><NestingBar/></div>
    <section class="run panel" aria-label="Times">
      <Totals/>
      <Timeline/>
    </section>
    <MachinePanel/>
    <Advice/>
    <OutlinePanel/>
  </div>
}
