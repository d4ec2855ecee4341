// A quail, drawn about the origin. She's some 100 units wide, and stands on y = 44.
import ./pen { Gesture }

pub type Demeanor = frantic | restless | settled | calm | blissful

pub fn demeanor_of(mood: Int) -> Demeanor {
  if mood <= -600 { return :frantic }
  if mood <= -120 { return :restless }
  if mood < 120 { return :settled }
  if mood < 600 { :calm } else { :blissful }
}

expect [-600, -120, 0, 120, 600].map(mood => demeanor_of(mood)) == Demeanor.all

pub view Quail(
  family: Int,
  demeanor: Demeanor = :settled,
  gesture: Gesture? = none,
  is_cockerel: Bool = false,
  ...g,
) {
  <g
    class="quail plumage-{family} is-{demeanor.name}"
    class.cockerel={is_cockerel}
    class.ruffling={gesture is some(:ruffle)}
    class.stretching={gesture is some(:stretch)}
    ...
  >
    <ellipse class="shadow" cx="-2" cy="44" rx="32" ry="5"/>
    <path class="legs" d="M-9 30v13m-5 1 5-1 7 1M7 30v13m-5 1 5-1 7 1"/>
    <g class="figure">
      <path
        class="hackles"
        d="M-30 26-47 23-40 14-53 5-41-1-49-15-35-14-36-30-23-23-18-38-9-27-3-44 5-37 10-47 30-10 43-4 36 3 43 13 32 15 35 27 20 25Z"
      />
      if is_cockerel { <Plumes/> }
      <path class="dark-feathers" d="M-30-8Q-44-14-52-13-50-7-46-4-51-3-52 0-46 9-34 12Z"/>
      <path
        class="coat"
        d="M3-26C4-46 36-47 38-26 39-17 35-12 36-2 38 21 19 35-4 35-27 35-41 21-41 5-41-11-24-19-8-19Q2-19 3-26Z"
      />
      <path class="belly" d="M34-4C37 20 18 33.5-4 33.5Q-18 33.5-27 27C2 29 12 14 17 0Q25-9 34-4Z"/>
      <path
        class="scallops"
        d="M21 4q3 4 6 0M25 11q3 4 6 0M16 13q3 4 6 0M18 21q3 4 6 0M8 23q3 4 6 0"
      />
      <g class="wing">
        <path class="dark-feathers" d="M8-3C6-16-20-15-37 5-28 22 10 24 8-3Z"/>
        <path class="streaks" d="M-3-5Q-14-5-23 1M0 2Q-12 3-26 7M-2 9Q-9 12-18 12"/>
      </g>
      <Face demeanor={demeanor} is_cockerel={is_cockerel}/>
    </g>
  </g>
}

// A quail who fits in a line of text.
pub view Portrait(family: Int, demeanor: Demeanor = :settled, is_cockerel: Bool = false) {
  <svg class="portrait" viewBox="-56 -64 108 112" aria-hidden="true">
    <Quail family={family} demeanor={demeanor} is_cockerel={is_cockerel}/>
  </svg>
}

// A mother, and her mate if she has one. They're some 160 units wide, and stand on y = 44.
pub view Couple(hers: Int, his: Int?) {
  <g class="mother" transform="translate(-40 12) scale(0.76)">
    <Quail family={hers} demeanor={:calm}/>
  </g>
  if his is some(family) {
    <g class="father" transform="translate(38 10) scale(-0.76 0.76)">
      <Quail family={family} is_cockerel={true}/>
    </g>
  }
}

view Plumes() {
  <path class="dark-feathers" d="M-20-14C-14-44-30-62-46-54-34-50-30-34-34-8Z"/>
  <path class="coat" d="M-25-12C-26-38-44-48-54-36-44-36-38-24-38-2Z"/>
  <path class="dark-feathers" d="M-30-8C-36-28-52-30-55-16-48-19-42-12-39 4Z"/>
}

view Face(demeanor: Demeanor, is_cockerel: Bool) {
  if is_cockerel {
    <path
      class="comb"
      d="M6-36C-4-44 3-54 10-48 8-62 22-64 23-52 29-62 41-55 34-46 42-45 41-37 34-35Q20-47 6-36Z"
    />
  } else {
    <path class="topknot" d="M20-40C16-52 22-63 31-61 38-59 35-50 29-52 24-53 22-47 22-40Z"/>
  }
  <path class="belly" d="M14-27C15-37 33-38 36-27 38-19 33-12 26-13 18-13 13-19 14-27Z"/>
  if is_cockerel {
    <path class="comb" d="M37-22C46-14 44-4 38-4 31-4 30-14 37-22Z"/>
  }
  <path class="beak" d="M36-29Q44-28 47-23L37-21Z"/>
  <circle class="cheek" cx="22" cy="-19" r="3.5"/>
  match demeanor {
    :calm | :blissful => <path class="lid" d="M22.5-27q4.5 5 9 0"/>
    :settled => {
      <circle class="pupil" cx="27" cy="-26" r="3.2"/>
      <circle cx="28" cy="-27.2" r="1" fill="white"/>
    }
    :restless | :frantic => {
      <circle class="wide-eye" cx="27" cy="-26" r="5.5"/>
      <circle class="pupil" cx="28" cy="-26" r="1.9"/>
      <path class="lid" d="M20-32 30-35.5"/>
    }
  }
}
