// How far each stuck resume has got in this command, for the tasks that wait on that.
import tasks
import ./plan { Name }
import ./record { Resume }

pub type Milestone =
  | had_its_time  // It's confirmed or has had its two minutes, so it holds up nothing else.
  | heard_out     // It has since been sent again, and was answered or had all of --timeout.

pub shared port Progress = Milestones { note, have_reached }

// Each has the service and the ID of its resume.
pub type Milestones { reached: Set<(Milestone, Text, Text)> = Set() }

pub fn Milestones.new() -> Milestones { Milestones {} }

// Each milestone has its own key, which is derived from this.
const noted = tasks.Notify.new()

fn Milestones.note(edit self, milestone: Milestone, service: Name, id: Name) {
  @reached.add((milestone, service, id))
  noted.derive(Int(milestone)).wake_all()
}

fn Milestones.have_reached(self, milestone: Milestone, resumes: [Resume]) -> Bool {
  resumes.all(resume => @reached.has((milestone, resume.service, resume.id)))
}

// Waits until they've all reached it, or the task is canceled.
pub fn wait_for(milestone: Milestone, resumes: [Resume]) {
  _ = noted.derive(Int(milestone))
    .wait_until(forever, () => Progress.have_reached(milestone, resumes))
}
