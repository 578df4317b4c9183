// Common skills that come with questions, so that a new job needn't start from nothing.
import ../rules/names { is_same_skill }
import ../rules/words { Words }

data Entry { name: Words, questions: List<Words> }

const entries: List<Entry> = [
  Entry {
    name: "System design",
    questions: [
      "Design a booking service that must never sell a seat twice. Where does it break first?",
      "Sketch a system that you built. What would you change for ten times the load?",
      "Two services disagree about a customer's balance. How do you get back to one truth?",
    ],
  },
  Entry {
    name: "Debugging",
    questions: [
      "One checkout in fifty is slow, and only on Mondays. Where do you look first?",
      "Tell me about a bug where your first three guesses were wrong.",
    ],
  },
  Entry {
    name: "Product sense",
    questions: [
      "Tell me about a feature that you argued against building. What happened?",
      "Half of new users leave on day one. You have two weeks. What do you do?",
    ],
  },
  Entry {
    name: "Communication",
    questions: [
      "Explain your last project to me as if I worked in finance.",
      "Tell me about bad news that you had to deliver. What were your first two sentences?",
    ],
  },
  Entry {
    name: "Security",
    questions: [
      "Here's a password reset flow. How would you attack it?",
      "A secret key has been public for a week. Walk me through your next hour.",
    ],
  },
  Entry {
    name: "Mentoring",
    questions: [
      "Who is better at their job because of you, and what did you do?",
      "A new colleague keeps making the same mistake. How does your third talk go?",
    ],
  },
  Entry {
    name: "Customer empathy",
    questions: [
      "A customer is angry about something that's their own mistake. Write the first reply.",
      "When did a complaint change your mind about your own product?",
    ],
  },
  Entry {
    name: "Prioritization",
    questions: [
      "Five things are urgent, and you can do two. How do you choose, and whom do you tell?",
      "What did you stop doing last year, and what did that cost?",
    ],
  },
  Entry {
    name: "Data analysis",
    questions: [
      "A key number fell by a fifth overnight. How do you find out whether that's real?",
      "Tell me about a time when the data said one thing and you did another.",
    ],
  },
  Entry {
    name: "User research",
    questions: [
      "You have five customers and one afternoon. What do you ask them?",
      "Which finding surprised your team most, and what changed because of it?",
    ],
  },
  Entry {
    name: "Visual design",
    questions: [
      "Pick a screen from your portfolio. What did you take out, and why?",
      "Here's our busiest page. What would you change first?",
    ],
  },
  Entry {
    name: "Negotiation",
    questions: [
      "Our largest customer wants a third off, or they'll leave. I'm them. Go.",
      "Tell me about a deal that you walked away from.",
    ],
  },
]

pub fn skill_names() -> List<Words> { entries.map(entry => entry.name) }

pub fn questions_for(name: Str) -> List<Words> {
  entries.first_where(entry => is_same_skill(entry.name, name))?.questions else []
}

expect questions_for("system DESIGN").size == 3
expect questions_for("Juggling").is_empty()
