// A leaf for each route, as in a field guide's key to trees.
import ../rules/routes { Route }

// Each outline is the right half of a leaf that hangs from the origin.
table Species | color: Literal | half: Str {
  linden      | "#5f9e54"      | "M0 26C14 8 40 20 37 48C35 72 10 80 0 98"
  ginkgo      | "#e6b933"      | "M0 30C2 50 22 58 43 66C38 88 18 96 5 94L0 78"
  maple       | "#d9603b"      | "M0 28L14 26 30 20 27 32 38 42 34 47 45 68 26 64 23 69 12 58 17 82 8 80 0 99"
  oak         | "#8a9a3f"      | "M0 14C8 14 16 20 9 30C24 22 30 38 13 46C36 38 38 62 16 65C32 66 28 84 12 81Q14 98 0 98"
  tulip       | "#3f9483"      | "M0 24C14 16 34 22 42 48Q24 50 22 58Q30 78 30 94Q12 92 0 80"
  birch       | "#dd9a35"      | "M0 16L16 24 29 38 26 41 31 48 25 52 27 60 20 62 20 71 13 73 12 82 6 84 0 98"
  sweetgum    | "#b24d5e"      | "M0 30Q20 18 42 26Q32 40 19 44Q36 56 40 78Q20 74 11 60Q13 82 0 99"
  holly       | "#38805a"      | "M0 14Q8 26 22 24Q17 40 31 46Q19 56 28 70Q14 70 15 86Q4 84 0 99"
  sassafras   | "#e28443"      | "M0 14C12 26 40 44 37 72C28 76 18 68 14 58C10 60 22 86 0 97"
  willow      | "#82b081"      | "M0 10C22 30 18 70 0 100"
  beech       | "#b8744a"      | "M0 16C34 24 36 70 0 96"
  rowan       | "#a5ad3e"      | "M0 24Q16 10 32 28Q14 38 0 24V42Q18 29 36 48Q16 57 0 42V60Q18 49 32 70Q12 76 0 60V68Q15 84 0 100"
}

table species_of(route: Route) -> Species {
  :returning         => :linden
  :pre_k             => :ginkgo
  :kindergarten      => :maple
  :transfer          => :oak
  :language          => :tulip
  :placement         => :birch
  :school_choice     => :sweetgum
  :staff_family      => :holly
  :permit            => :sassafras
  :temporary_housing => :willow
  :guardianship      => :beech
  :foster_care       => :rowan
}

pub view Leaf(route: Route, ...svg) {
  species = species_of(route)

  <svg viewBox="-50 0 100 100" aria-hidden="true" ...>
    <path d={species.half} fill={species.color} transform="scale(-1 1)"/>
    <path d={species.half} fill={species.color}/>
    <path d={species.half} fill="black" opacity="0.12"/>
    <path d="M-1.6 0H1.6L0 80Z" fill="#75593f"/>
  </svg>
}
