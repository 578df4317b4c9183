// Invents people, for trying the board out.
const first_names = [
  "Aiko", "Bruno", "Chidi", "Dalia", "Emil", "Farah", "Gita", "Hugo", "Imani", "Jun", "Lena",
  "Mateo",
]

const last_names = [
  "Abara", "Bianchi", "Cho", "Dubois", "Eriksen", "Farouk", "Gupta", "Horvat", "Ito", "Kowalski",
  "Novak",
]

const backgrounds = [
  "Back from a year of sailing",
  "Employee number four at a startup",
  "Ten years at an insurer",
  "Used to teach physics",
  "Freelancer who wants a team",
  "Referred by a customer",
]

pub fn name() -> Text {
  "{first_names[Random.below(first_names.size)]} {last_names[Random.below(last_names.size)]}"
}

pub fn background() -> Text { backgrounds[Random.below(backgrounds.size)] }
