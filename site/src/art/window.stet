// A window, whose tree shows the time of year.
import ../rules/seasons { Quarter }

const crown = [(46, 44, 13), (60, 32, 15), (74, 45, 13), (60, 48, 12)]
const specks = [(20, 22), (44, 40), (56, 26), (68, 38), (78, 48), (98, 58), (30, 62), (58, 46)]

pub view Outlook(quarter: Quarter) {
  <svg class="outlook {quarter.name}" viewBox="0 0 120 104" aria-hidden="true">
    <path class="sky" d="M6 96V36Q6 5 36 5H84Q114 5 114 36V96Z"/>
    <circle class="sun" cx="94" cy={if quarter == :summer { 26 } else { 42 }} r="9"/>
    <path class="hill" d="M6 82Q50 66 114 80V96H6Z"/>
    <path class="trunk" d="M60 82V34M60 64L46 46M60 56L74 42"/>
    for i, (x, y, radius) in crown key i { <circle class="crown" cx={x} cy={y} r={radius}/> }
    for i, (x, y) in specks key i { <circle class="speck" cx={x} cy={y} r="2"/> }
    <path class="frame" d="M6 96V36Q6 5 36 5H84Q114 5 114 36V96"/>
    <rect class="sill" y="95" width="120" height="7" rx="2"/>
  </svg>
}
