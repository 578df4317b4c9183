import ../rules/job { Job }
import ./skill_setup { SkillSetup }

pub view JobSetup(job: Job) {
  <div class="setup">
    <SkillSetup job={job}/>
  </div>
}
