// The bather, who is drawn from the middle of the bath's rim.
import ../rules/bather { Mood, mood_in }
import ../state/clock
import ../state/room
import ./figures { celsius }

live mood = mood_in(room.water)
live outcry = clock.recent.last_where(played => played.beat.yelp is not none)

// Each of these is a path. The eyes and the mouth are drawn from the middle of the face.
data Face { eyes: Str, brows: Str, mouth: Str }

const shut_eyes = "M -25 -4 q 8 8 16 0 M 9 -4 q 8 8 16 0"
const screwed_eyes = "M -25 -9 l 14 6 l -14 6 M 25 -9 l -14 6 l 14 6"
const staring_eyes = "M -17 -4 v 3 M 17 -4 v 3"
const raised_brows = "M -27 -14 q 9 -2 17 -8 M 27 -14 q -9 -2 -17 -8"
const cross_brows = "M -27 -20 l 18 7 M 27 -20 l -18 7"
const wobbly_mouth = "M -14 31 q 5 -6 9 -1 t 10 0 t 9 1 q -14 5 -28 0 Z"
const gaping_mouth = "M -15 24 q 15 -8 30 0 q 4 27 -15 27 t -15 -27 Z"

table face_for(mood: Mood) -> Face {
  :dry      => Face { eyes: staring_eyes, brows: cross_brows, mouth: "M -11 33 q 11 -8 22 0 Z" }
  :freezing => Face { eyes: staring_eyes, brows: raised_brows, mouth: "M -18 24 h 36 v 14 h -36 Z M -9 24 v 14 M 0 24 v 14 M 9 24 v 14" }
  :chilly   => Face { eyes: staring_eyes, brows: raised_brows, mouth: wobbly_mouth }
  :content  => Face { eyes: shut_eyes, brows: "", mouth: "M -13 25 h 26 q -2 14 -13 14 t -13 -14 Z" }
  :sweating => Face { eyes: screwed_eyes, brows: raised_brows, mouth: wobbly_mouth }
  :scalded  => Face { eyes: screwed_eyes, brows: cross_brows, mouth: gaping_mouth }
}

table arms_for(mood: Mood) -> Str {
  :content              => "M -44 -66 L -78 -34 L -48 -14 M 44 -66 L 72 -36 L 58 -70"
  :sweating or :scalded => "M -44 -68 L -80 -76 L -60 -122 M 44 -68 L 80 -76 L 60 -122"
  :dry                  => "M -44 -66 L -80 -38 L -54 -14 M 44 -66 L 80 -38 L 54 -14"
  :chilly or :freezing  => "M -44 -66 L -52 -28 L 28 -56 M 44 -66 L 52 -22 L -30 -44"
}

pub view Bather() {
  <g class="bather {@mood.name}" transform="translate(605 459)">
    <clipPath id="above-the-rim"><rect x="-300" y="-300" width="600" height="300"/></clipPath>
    <Spray/>
    <g clip-path="url(#above-the-rim)">
      <g class="figure" class.jumping={@outcry is not none}>
        <path class="skin" d="M -58 40 C -66 -40 -58 -84 0 -86 C 58 -84 66 -40 58 40 Z"/>
        <path class="line" d="M -8 -52 q 4 -6 6 0 t 6 0 t 6 0 M -2 -10 q 2 4 5 0"/>
        <Head/>
        if @mood == :content { <Brush/> }
        <path class="arm-outline" d={arms_for(@mood)}/>
        <path class="arm" d={arms_for(@mood)}/>
      </g>
      <path
        class="foam"
        d="M -128 4 a 13 13 0 0 1 22 -12 a 18 18 0 0 1 34 -2 a 12 12 0 0 1 22 4 a 10 10 0 0 1 14 10 Z M 40 4 a 12 12 0 0 1 18 -12 a 16 16 0 0 1 30 -2 a 11 11 0 0 1 18 14 Z"
      />
      <Duck/>
    </g>
  </g>
}

view Head() {
  live face = face_for(@mood)

  <g transform="translate(0 -126)">
    <path class="skin" d="M -42 -6 a 10 10 0 0 0 0 20 M 42 -6 a 10 10 0 0 1 0 20"/>
    <ellipse class="skin" cy="4" rx="44" ry="48"/>
    <path class="cheeks" d="M -30 13 h 0.1 M 30 13 h 0.1"/>
    <path class="eyes" d={@face.eyes}/>
    <path class="line" d={@face.brows}/>
    <path class="mouth" d={if @outcry is none { @face.mouth } else { gaping_mouth }}/>
    <path
      class="moustache"
      d="M 0 13 C -10 6 -18 22 -31 16 C -26 29 -8 28 0 20 C 8 28 26 29 31 16 C 18 22 10 6 0 13 Z"
    />
    <ellipse class="skin" cy="7" rx="9" ry="8"/>
    <g class="shower-cap">
      <path d="M -46 -24 C -68 -84 68 -84 46 -24 Z"/>
      <path d="M -48 -30 q 48 -14 96 0 q 8 12 -8 10 q -6 2 -14 -5 q -8 4 -17 -2 q -9 5 -18 0 q -9 6 -17 2 q -8 7 -14 5 q -16 2 -8 -10 Z"/>
      <path class="spots" d="M -28 -47 h 0.1 M -8 -58 h 0.1 M 8 -46 h 0.1 M 27 -53 h 0.1"/>
    </g>
  </g>
}

view Brush() {
  <g transform="translate(58 -70) rotate(-8)">
    <rect class="wood" x="-4" y="-44" width="8" height="62" rx="4"/>
    <rect class="foam" x="-13" y="-62" width="12" height="28" rx="3"/>
    <rect class="wood" x="-4" y="-65" width="11" height="34" rx="5"/>
  </g>
}

view Duck() {
  <g transform="translate(-165 0)">
    <path class="beak" d="M 18 -34 l 14 3 l -14 5 Z"/>
    <path
      class="duck"
      d="M -24 -24 q 12 8 24 2 a 12 12 0 1 1 16 1 q 12 22 -14 22 q -26 0 -26 -25 Z"
    />
    <circle cx="11" cy="-33" r="0.8"/>
  </g>
}

view Spray() {
  live flow = room.flows.out_of(:hot_shower) + room.flows.out_of(:cold_shower)

  if @flow > 0 {
    <g class="spray" stroke-width={F64(@flow).sqrt() / 6.0}>
      for jet in -3..=3 { <path d="M {jet * 11} -252 Q {jet * 24} -170 {jet * 27} 0"/> }
    </g>
  }
  if @mood is :sweating | :scalded {
    <g class="steam">
      for puff in -2..=2 {
        <circle cx={puff * 48} cy={puff.abs() * 50 - 190} r="40"/>
      }
    </g>
  }
}

// This is drawn last. It's in the one gap near the bather that has no pipe, tap or ghost.
pub view Outcry() {
  if @outcry is some(played) and played.beat.yelp is some(yelp) {
    <g transform="translate(562 378)">
      <g class="outcry" key={played.tick}>
        <path d="M 6 -6 L -17 -4 Q -20 -15 -36 -15 H -136 Q -156 -15 -156 9 T -136 33 H -36 Q -16 33 -16 11 Z"/>
        <text x="-86" y="18">{yelp.cry.words}</text>
      </g>
    </g>
  }
}

pub view Thermometer() {
  <p class="thermometer {@mood.name}">
    if room.water is some(water) { <strong>"{celsius(water)} "</strong> }
    {@mood.label}
  </p>
}
