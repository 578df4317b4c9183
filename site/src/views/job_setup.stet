import ../rules/job { Job }
import ./panel_setup { PanelSetup }
import ./skill_setup { SkillSetup }

pub view JobSetup(job: Job) {
  <div class="setup">
    <SkillSetup job={job}/>
    <PanelSetup job={job}/>
  </div>
}
