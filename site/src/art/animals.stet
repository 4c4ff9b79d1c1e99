// The animals. Each is drawn around the origin, and fits in a square.
import ./geometry { centered_on, scatter }
import ../rules/hill { Hill }

pub view Flock(hill: Hill) {
  for ewe in hill.ewes key ewe.name() {
    <g
      transform="{centered_on(ewe)} scale({scatter(ewe, 5, 2) * 2 - 1} 1)"
      style.animation-delay="{-scatter(ewe, 6, 6000)}ms"
      data-ewe={ewe.name()}
    >
      <Ewe/>
    </g>
  }
}

pub view Ewe() {
  <g class="ewe">
    <ellipse class="shadow" cy="14" rx="15" ry="4"/>
    <path class="legs" d="M-9 6v8M-4 7v8M3 7v8M7 6v8"/>
    <path
      class="fleece"
      d="M-14 3a5 5 0 0 1 0-9a6 6 0 0 1 8-5a6 6 0 0 1 10 0a6 6 0 0 1 7 7a6 6 0 0 1-2 11a6 6 0 0 1-9 2a6 6 0 0 1-9-1a4 4 0 0 1-5-5z"
    />
    <path class="raddle" d="M-8-5q3-2 5 0"/>
    <g class="head">
      <path class="face" d="M9-8q-6-2-7 2q4 2 7 0zM16-8q5-3 6 1q-3 2-6 1z"/>
      <path class="face" d="M8-7q5-5 9 0q2 6-1 10q-2 2-5 0q-4-4-3-10z"/>
      <path class="fleece" d="M9-8a2.5 2.5 0 0 1 3-3a2.5 2.5 0 0 1 4 3q-3 2-7 0z"/>
      <path class="eyes" d="M11.2-3.5h.1M15.4-3.7h.1"/>
    </g>
  </g>
}
