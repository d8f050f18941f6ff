// One range of hills runs behind the whole farm, and each field shows its own stretch of it, which
// is 300 units by 150.
import ../rules/calendar { FieldIndex }

pub view Landscape(index: FieldIndex) {
  <rect class="sky" width="300" height="150"/>
  <g transform="translate({-300 * index} 0)">
    <circle cx="1150" cy="34" r="17" fill="#ffe9a0"/>
    for (x, y) in [(170, 26), (440, 42), (735, 30), (1060, 46)] key x {
      <path class="cloud" d="M{x} {y}a7 7 0 0 1 5-12a11 11 0 0 1 21-2a8 8 0 0 1 10 14z"/>
    }
    <path class="far" d="M0 70Q120 40 260 66T560 64T880 58T1200 66V150H0Z"/>
    <path class="near" d="M0 92Q180 74 340 86T660 84T960 84T1200 82V150H0Z"/>
  </g>
  <g transform="translate(228 88)">
    match index {
      0 => <Farmhouse/>
      1 => <Oak/>
      2 => <Windmill/>
      else => <Chapel/>
    }
  </g>
  <path fill="#7a5636" d="M0 104Q150 96 300 104V150H0Z"/>
  <path class="furrows" d="M0 112Q150 105 300 112M0 123Q150 117 300 123M0 136Q150 131 300 136"/>
  <path class="subsoil" d="M0 146Q40 141 80 145T160 145T240 145T300 144V151H0Z"/>
}

view Farmhouse() {
  <path fill="#a5523c" d="M14 0V-15L27-23L40-15V0ZM-14-28V-39H-9V-28Z"/>
  <path fill="#fff4dc" d="M-22 0V-20H16V0Z"/>
  <path fill="#7d4632" d="M-26-19L-17-33H11L20-19Z"/>
  <path fill="#5a4630" d="M-6 0V-12H1V0ZM-17-8V-14H-11V-8ZM6-8V-14H12V-8ZM23 0V-10H32V0Z"/>
}

view Oak() {
  <path fill="#6b4a32" d="M-6 1Q-2-10-4-26H5Q3-10 7 1Z"/>
  <path
    class="leaves"
    d="M-20-18a13 13 0 0 1-4-24a16 16 0 0 1 22-14a16 16 0 0 1 26 13a13 13 0 0 1-3 25z"
  />
}

view Windmill() {
  <path fill="#fff4dc" d="M-13 3L-8-36H8L13 3Z"/>
  <path fill="#7d4632" d="M-10-35Q0-54 10-35ZM-3 3V-8H3V3Z"/>
  <g transform="translate(0 -38)">
    <path class="sails" d="M0 0V-30H8V-8H0M0 0H30V8H8V0M0 0V30H-8V8H0M0 0H-30V-8H-8V0"/>
  </g>
}

view Chapel() {
  <path fill="#efe4cc" d="M-26 2V-32H-12V-16H20V2Z"/>
  <path fill="#66707c" d="M-28-31L-19-56L-10-31ZM-12-15V-26H16L23-15Z"/>
  <path
    fill="#5a4630"
    d="M-22 2V-7a3 3 0 0 1 6 0V2ZM-21-21V-27H-17V-21ZM-4-4V-11H0V-4ZM8-4V-11H12V-4Z"
  />
}
