// The made-up jobs of a first visit. They're built by the same rules as anyone's own.
import ../rules/candidate {
  Candidate, CandidateId, Exception, Exit, Rating, Score, Scorecard, Stage,
}
import ../rules/interviewer { Interviewer, InterviewerId }
import ../rules/job { Job, JobId }
import ../rules/jobs { Jobs }
import ../rules/skill { Skill, SkillId }
import ./library

const design = "System design"
const debugging = "Debugging"
const product = "Product sense"
const communication = "Communication"
const security = "Security"
const mentoring = "Mentoring"
const empathy = "Customer empathy"
const priorities = "Prioritization"

const maya = "Maya Okafor"
const jonas = "Jonas Weber"
const priya = "Priya Raman"
const luis = "Luis Ortega"
const hana = "Hana Sato"

pub fn jobs() -> Jobs {
  { [engineer(), support_lead()] } catch _ { panic("the sample breaks a rule") }
}

fn engineer() -> Job {
  var job = Job(JobId("engineer"), "Senior Product Engineer", 3)
  for name in [design, debugging, product, communication, security] { job.put_skill(skill(name)) }
  job.put_skill(skill(mentoring, is_required: false))
  job.panel = [
    interviewer(maya, [design, debugging, mentoring]),
    interviewer(jonas, [design, debugging, security]),
    interviewer(priya, [product, communication]),
    interviewer(luis, [design, security]),
    interviewer(hana, [product, communication, mentoring]),
  ]

  add_all(edit job, engineers_in_play() + engineers_with_offers() + engineers_who_left())
  job
}

fn engineers_in_play() -> List<Candidate> {
  [
    person("Noor Haddad", "Mobile lead at a travel startup", :screening, [
      card(hana, [(communication, 4, "Clear, brief, and asked good questions back.")]),
    ]),
    person("Felix Brandt", "Self-taught, six years in games", :screening, []),
    person("Amara Diallo", "Built payments at a neobank", :interviews, [
      card(hana, [
        (communication, 4, "Made ledgers sound simple."),
        (product, 3, "Starts from the user."),
      ]),
      card(maya, [
        (design, 4, "Found the double-booking race unprompted."),
        (debugging, 3, "Methodical."),
      ]),
      card(
        jonas,
        [
          (design, 2, "Reached for queues before asking about load."),
          (debugging, 4, "Fast and calm."),
        ],
        question: 1,
      ),
    ]),
    person("Tomás Rivera", "Platform engineer in logistics", :interviews, [
      card(priya, [(communication, 3, "Quiet, but precise."), (product, 3, "Cut scope sensibly.")]),
      card(luis, [
        (design, 4, "The best answer that I've heard to this."),
        (security, 3, "Spotted the token leak."),
      ]),
      card(maya, [(debugging, 4, "Asked what runs on Mondays."), (mentoring, 3, "Patient.")]),
    ]),
    person("Wen Zhao", "Full-stack at a health charity", :interviews, [
      card(priya, [
        (communication, 3, "Warm and direct."),
        (product, 4, "Would phone ten users first."),
      ]),
      card(jonas, [(debugging, 2, "Guessed, and didn't measure.")]),
    ]),
  ]
}

fn engineers_with_offers() -> List<Candidate> {
  var ingrid = person("Ingrid Solberg", "Led our last security audit", :offer, [
    card(hana, [(communication, 3, "Writes very well."), (product, 3, "Pragmatic.")]),
    card(maya, [(design, 4, "Thinks about failure first."), (debugging, 4, "Relentless.")]),
  ])
  ingrid.exceptions[SkillId(security)] = Exception {
    reason: "She ran our security audit in the spring, and we've read her report.",
    signed_by: "Dana Whitfield",
  }

  kofi = person("Kofi Mensah", "Tech lead at a newspaper", :hired, [
    card(priya, [
      (communication, 4, "A natural explainer."),
      (product, 4, "Knows what to leave out."),
    ]),
    card(jonas, [
      (design, 3, "Sound."),
      (debugging, 3, "Steady."),
      (security, 3, "Good instincts."),
    ]),
    card(maya, [(mentoring, 4, "Three of his juniors now lead teams.")]),
  ])

  [ingrid, kofi]
}

fn engineers_who_left() -> List<Candidate> {
  screened = card(hana, [(communication, 3, "")])
  passed = [
    screened,
    card(priya, [(product, 3, "")]),
    card(jonas, [(design, 4, ""), (debugging, 3, ""), (security, 3, "")]),
  ]

  [
    person("Oscar Lind", "Data scientist", :screening, [], exit: :wrong_experience),
    person("Bea Costa", "Agency developer", :screening, [screened], exit: :pay),
    person(
      "Ravi Nair",
      "Search engineer",
      :interviews,
      [screened, card(luis, [(design, 4, "")])],
      exit: :too_slow,
    ),
    person("Elif Kaya", "Startup founder", :interviews, [screened], exit: :too_slow),
    person(
      "Sam Porter",
      "Backend developer",
      :interviews,
      [screened, card(maya, [(design, 2, ""), (debugging, 1, "")])],
      exit: :below_the_bar,
    ),
    person(
      "Yara Mansour",
      "Staff engineer",
      :interviews,
      [screened, card(priya, [(product, 4, "")])],
      exit: :other_offer,
    ),
    person("Dmitri Volkov", "Database engineer", :offer, passed, exit: :pay),
  ]
}

fn support_lead() -> Job {
  var job = Job(JobId("support"), "Support Team Lead", 1)
  for name in [empathy, priorities, mentoring] { job.put_skill(skill(name)) }
  job.panel = [interviewer(hana, [empathy, mentoring]), interviewer(priya, [empathy, priorities])]
  add_all(edit job, [
    person("Callum Reid", "Hotel front desk manager", :screening, []),
    person("Zoe Adler", "Runs support for a bike shop chain", :interviews, [
      card(hana, [(empathy, 4, "Heard the real complaint."), (mentoring, 3, "Coaches weekly.")]),
      card(priya, [(empathy, 2, "Quick to quote the policy.")], question: 1),
    ]),
  ])

  job
}

fn skill(name: Str, is_required: Bool = true) -> Skill {
  Skill { id: SkillId(name), name, is_required, questions: library.questions_for(name) }
}

fn interviewer(name: Str, skills: [Str]) -> Interviewer {
  Interviewer { id: InterviewerId(name), name, skills: skills.map(it => SkillId(it)) }
}

// `question` says which of each skill's questions was asked.
fn card(author: Str, ratings: List<(Text, Score, Text)>, question: Size = 0) -> Scorecard {
  Scorecard {
    interviewer: InterviewerId(author),
    ratings: Map.of(ratings, ((name, score, note)) => {
      (SkillId(name), Rating { score, note, question: library.questions_for(name)[question] })
    }),
  }
}

fn person(
  name: Str,
  background: Str,
  stage: Stage,
  scorecards: [Scorecard],
  exit: Exit? = none,
) -> Candidate {
  Candidate { id: CandidateId(name), name, background, stage, scorecards, exit }
}

fn add_all(edit job: Job, candidates: [Candidate]) {
  for candidate in candidates {
    job.add_candidate(candidate.id, candidate.name, candidate.background)
    job.update_candidate(candidate)
  }
}

expect jobs().map(job => (job.candidates.size, job.free_openings())) == [(14, 1), (2, 1)]
