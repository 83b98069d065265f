// How a strongwoman is drawn. She faces left, toward the ferry.
import markup
import ./cloth { cream, ink, saffron }
import ./contestants { Contestant }

table skin(woman: Contestant) -> Str {
  :akosua or :fatou    => "#7b4526"
  :comfort or :yaa     => "#94552e"
  :bisi or :zainab     => "#a8683a"
  :ngozi or :philomena => "#86492a"
}

// A head and its wrap, centered on the face. The mouth is left to the caller.
fn head(woman: Contestant) -> Html {
  """
    <g stroke='{ink}' stroke-width='2.5'>
    <path d='M8-20Q10-52 32-48Q30-38 24-32Q40-36 42-20Q30-12 14-12Z' fill='{cloth.dyes(woman).accent}'/>
    <circle r='20' fill='{skin(woman)}'/>
    <path d='M-20-9Q-34-30-14-41Q14-50 25-26Q28-10 20 1Q4-15-20-9Z' fill='url(#cloth-{woman})'/>
    <circle cx='16' cy='12' r='5' fill='none' stroke='{saffron}' stroke-width='3'/></g>
    <path d='M-13-2h.1M0-2h.1' stroke='{cream}' stroke-width='8'/>
    <path d='M-14-2h.1M-1-2h.1' stroke='{ink}' stroke-width='4.5'/>
    """
}

fn teeth() -> Html {
  """
    <rect x='-17' y='6' width='20' height='9' rx='4' fill='#fff' stroke='{ink}' stroke-width='1.6'/>
    <path d='M-12 6v9M-7 6v9M-2 6v9' stroke='{ink}' stroke-width='1'/>
    """
}

pub fn portrait(woman: Contestant) -> Html { "{head(woman)}{teeth()}" }
