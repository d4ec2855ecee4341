// Mr. Tally usually beats himself, so the fair also judges a flock against a fixed standard.

pub table Medal | eggs: Int | label: Str | color: Literal {
  bronze        | 54        | "Bronze"   | "#a5622f"
  silver        | 62        | "Silver"   | "#6f7986"
  gold          | 70        | "Gold"     | "#a87a06"
}

pub fn medal_for(eggs: Int) -> Medal? { Medal.all.last_where(medal => medal.eggs <= eggs) }

pub fn judgment(eggs: Int) -> Text {
  won = medal_for(eggs).map(it => "The judges award you a {it.name} medal.")
    else "There’s no medal this time."
  next = Medal.all.first_where(medal => medal.eggs > eggs) else return won
  "{won} {next.label} was {(next.eggs - eggs).with_noun("egg", "eggs")} away."
}

expect judgment(53) == "There’s no medal this time. Bronze was 1 egg away."
expect judgment(62) == "The judges award you a silver medal. Gold was 8 eggs away."
expect judgment(70) == "The judges award you a gold medal."
