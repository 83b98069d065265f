// The wax prints: a palette, and a cloth for each woman.
import markup
import ./contestants { Contestant, Seat }

pub const ink: Str = "#1c1240"
pub const cream: Str = "#fff4d8"
pub const saffron: Str = "#ffbe0b"
pub const orange: Str = "#ff7a00"
pub const red: Str = "#e02a1d"
pub const magenta: Str = "#e0187a"
pub const violet: Str = "#7a2bc2"
pub const cobalt: Str = "#1557e0"
pub const turquoise: Str = "#12c4c0"
pub const green: Str = "#0f8a4a"
pub const lime: Str = "#b5dd2b"
const white: Str = "#ffffff"
const kola: Str = "#7d1f1f"
const rose: Str = "#ffa3c7"
const sky: Str = "#8fcfff"

pub data Dyes { ground: Str, figure: Str, accent: Str }

pub fn dyes(wearer: Contestant) -> Dyes {
  (ground, figure, accent) = match wearer {
    :akosua => (cobalt, saffron, red)
    :comfort => (magenta, cream, saffron)
    :bisi => (orange, cream, violet)
    :ngozi => (turquoise, red, cream)
    :fatou => (red, cream, turquoise)
    :zainab => (saffron, cream, cobalt)
    :philomena => (violet, lime, orange)
    :yaa => (lime, magenta, cream)
    :guest(guest) => match guest.seat {
      :first => (white, red, cobalt)
      :second => (kola, saffron, turquoise)
      :third => (rose, green, cream)
      :fourth => (sky, orange, violet)
    }
  }

  Dyes { ground, figure, accent }
}

// Each fits in a circle of radius 18.
fn motif(wearer: Contestant) -> Html {
  Dyes { figure, accent, .. } = dyes(wearer)
  match wearer {
    // Still water in a well
    :akosua => """
      <circle r='16' fill='{figure}'/><circle r='11' fill='{accent}'/>
      <circle r='6' fill='{figure}'/><circle r='1.5' fill='{ink}'/>
      """
    // A cup of tea
    :comfort => """
      <circle cx='11' r='5' fill='{accent}'/><path d='M-13-6H10Q10 10-1 10T-13-6Z' fill='{figure}'/>
      <path d='M-14 10H12L8 14H-10Z' fill='{accent}'/><circle cx='-1.5' cy='1' r='3' fill='{accent}'/>
      <path d='M-6-9q-3-3 0-7M2-9q-3-3 0-7' fill='none' stroke='{figure}' stroke-width='2.4'/>
      """
    // A flower, open all at once
    :bisi => """
      <path d='M0 0Q-11-9 0-18Q11-9 0 0Q9-11 18 0Q9 11 0 0Q11 9 0 18Q-11 9 0 0Q-9 11-18 0Q-9-11 0 0'
        fill='{accent}' transform='rotate(45)'/>
      <path d='M0 0Q-11-9 0-18Q11-9 0 0Q9-11 18 0Q9 11 0 0Q11 9 0 18Q-11 9 0 0Q-9 11-18 0Q-9-11 0 0'
        fill='{figure}'/><circle r='4' fill='{accent}'/>
      """
    // There and back
    :ngozi => """
      <path d='M-13-11H3V-16L15-7L3 1V-4H-13Z' fill='{figure}'/>
      <path d='M13 11H-3V16L-15 7L-3-1V4H13Z' fill='{accent}'/>
      """
    // Four o'clock
    :fatou => """
      <circle r='16' fill='{accent}'/><circle r='11.5' fill='{figure}'/>
      <path d='M0-9V0L5.5 3.5' fill='none' stroke-width='2.4'/>
      """
    // An eye on her rival
    :zainab => """
      <path d='M0-9V-16M-8-7L-12-13M8-7L12-13M0 9V16M-8 7L-12 13M8 7L12 13' stroke-width='2.4'/>
      <path d='M-18 0Q0-19 18 0Q0 19-18 0Z' fill='{figure}'/><circle r='7' fill='{accent}'/>
      <circle r='2.5' fill='{ink}'/>
      """
    // A snail
    :philomena => """
      <path d='M-17 12Q-8 4 8 5L10-5Q17-9 16 2Q16 12 8 12Z' fill='{accent}'/>
      <circle cx='-3' cy='-2' r='11' fill='{figure}'/>
      <path d='M-3-2a2 2 0 0 1 4 0a4.5 4.5 0 0 1-9 0a7 7 0 0 1 12-5M12-6L10-12M14-6L16-11' fill='none'/>
      """
    // A fish
    :yaa => """
      <path d='M-8 0L-17-8V8Z' fill='{accent}'/><path d='M-10 0Q4-20 18 0Q4 20-10 0Z' fill='{figure}'/>
      <path d='M-2-5Q2 0-2 5M3-7Q8 0 3 7' fill='none' stroke='{accent}' stroke-width='2'/>
      <circle cx='11' cy='-1' r='2.2' fill='{accent}'/>
      """
    :guest(guest) => guest_motif(guest.seat, figure, accent)
  }
}

fn guest_motif(seat: Seat, figure: Str, accent: Str) -> Html {
  match seat {
    // An umbrella
    :first => """
      <path d='M0 0V12a3.5 3.5 0 0 1-7 0' fill='none' stroke-width='2.4'/>
      <path d='M-17 2A17 17 0 0 1 17 2Q11-2 6 2Q0-2-6 2Q-11-2-17 2Z' fill='{figure}'/>
      <path d='M-6 2Q-6-10 0-15Q6-10 6 2Q0-2-6 2Z' fill='{accent}'/>
      """
    // The key to the spare room
    :second => """
      <path d='M-4-3H17V9H13V3H10V8H6V3H-4Z' fill='{figure}'/>
      <circle cx='-8' r='9.5' fill='{figure}'/><circle cx='-8' r='4' fill='{accent}'/>
      """
    // A roof that's holding
    :third => """
      <path d='M-11-1H11V14H-11Z' fill='{accent}'/><path d='M-17 1L0-16L17 1Z' fill='{figure}'/>
      <path d='M-3 14V5H3V14Z' fill='{figure}'/>
      """
    // A bird, passing through
    :fourth => """
      <path d='M11-9L17-5L11-3ZM-3 10V16M3 10V16' fill='{accent}'/>
      <path d='M-17-5L-1-2Q-1-13 7-12Q14-11 12-2Q11 11-1 11Q-12 10-17-5Z' fill='{figure}'/>
      <path d='M-9 1Q-2-1 5 2Q-2 11-9 1Z' fill='{accent}'/><circle cx='7' cy='-7' r='1' fill='{ink}'/>
      """
  }
}

// Defines `#motif-ID`, and `#cloth-ID`, which repeats it in staggered rows.
pub fn definitions(wearer: Contestant) -> Html {
  Dyes { ground, accent, .. } = dyes(wearer)
  """
    <g id='motif-{wearer.id()}' stroke='{ink}' stroke-width='1.5'>{motif(wearer)}</g>
    <pattern id='cloth-{wearer.id()}' width='64' height='64' patternUnits='userSpaceOnUse'
      patternTransform='scale(.6)'><rect width='64' height='64' fill='{ground}'/>
    <use href='#motif-{wearer.id()}' x='32' y='32'/><use href='#motif-{wearer.id()}'/>
    <use href='#motif-{wearer.id()}' x='64'/><use href='#motif-{wearer.id()}' y='64'/>
    <use href='#motif-{wearer.id()}' x='64' y='64'/>
    <path d='M32 0h.1M0 32h.1M64 32h.1M32 64h.1' stroke='{accent}' stroke-width='8'/></pattern>
    """
}

// The cloth that the whole poster is laid on, as `#backcloth`.
pub fn backcloth() -> Html {
  """
    <pattern id='backcloth' width='72' height='72' patternUnits='userSpaceOnUse'
      patternTransform='rotate(45)'><rect width='72' height='72' fill='{saffron}'/>
    <g stroke='{ink}' stroke-width='2.5'><path d='M0 0H16L0 16ZM72 0H56L72 16Z' fill='{cobalt}'/>
    <path d='M0 72H16L0 56ZM72 72H56L72 56Z' fill='{cobalt}'/>
    <circle cx='36' cy='36' r='31' fill='{red}'/><circle cx='36' cy='36' r='16' fill='{turquoise}'/>
    <circle cx='36' cy='36' r='7' fill='{cream}'/></g>
    <circle cx='36' cy='36' r='23.5' fill='none' stroke='{cream}' stroke-width='5'
      stroke-dasharray='0 9.23'/></pattern>
    """
}
