// The animals. Each is drawn around the origin, and fits in a square.
import ./geometry { centered_on, scatter }
import ../rules/hill { Hill }

pub view Flock(hill: Hill) {
  for ewe in hill.ewes key ewe.name() {
    <g
      transform="{centered_on(ewe)} scale({scatter(ewe, 5, 2) * 2 - 1} 1)"
      style.animation-delay="{-scatter(ewe, 6, 6000)}ms"
      data-ewe={ewe.name()}
    >
      <Ewe/>
    </g>
  }
}

pub view Ewe() {
  <g class="ewe">
    <ellipse class="shadow" cy="14" rx="15" ry="4"/>
    <path class="legs" d="M-9 6v8M-4 7v8M3 7v8M7 6v8"/>
    <path
      class="fleece"
      d="M-14 3a5 5 0 0 1 0-9a6 6 0 0 1 8-5a6 6 0 0 1 10 0a6 6 0 0 1 7 7a6 6 0 0 1-2 11a6 6 0 0 1-9 2a6 6 0 0 1-9-1a4 4 0 0 1-5-5z"
    />
    <path class="raddle" d="M-8-5q3-2 5 0"/>
    <g class="head">
      <path class="face" d="M9-8q-6-2-7 2q4 2 7 0zM16-8q5-3 6 1q-3 2-6 1z"/>
      <path class="face" d="M8-7q5-5 9 0q2 6-1 10q-2 2-5 0q-4-4-3-10z"/>
      <path class="fleece" d="M9-8a2.5 2.5 0 0 1 3-3a2.5 2.5 0 0 1 4 3q-3 2-7 0z"/>
      <path class="eyes" d="M11.2-3.5h.1M15.4-3.7h.1"/>
    </g>
  </g>
}

// A border collie, facing right.
pub view Dog(is_running: Bool = false) {
  <g class="dog" class.running={is_running}>
    <ellipse class="shadow" cy="14" rx="15" ry="3.5"/>
    <g class="tail">
      <path class="coat" d="M-11-3q-8 1-9-8q-4 10 8 13z"/>
      <path class="blaze" d="M-20-11q-1.5 4 0 7l2-2q-1.5-2-2-5z"/>
    </g>
    <g class="leg hind"><path class="shank" d="M-9 4l-2 5"/><path class="sock" d="M-11 9v4"/></g>
    <g class="leg fore"><path class="shank" d="M6 4v4"/><path class="sock" d="M6 8v5"/></g>
    <g class="leg hind far"><path class="shank" d="M-6 4v5"/><path class="sock" d="M-6 9v4"/></g>
    <g class="leg fore far"><path class="shank" d="M9 3v5"/><path class="sock" d="M9 8l1 5"/></g>
    <path class="coat" d="M-13 0q0-6 8-5h9l5-4 5 6q-1 10-8 10h-13q-6 0-6-7z"/>
    <path class="blaze" d="M5-6l4-3 5 6q-1 8-6 9q1-7-3-12z"/>
    <path class="tongue" d="M16-4q1 4 3 3q1-1 0-4z"/>
    <path class="coat" d="M7-9l0-8 5 3 3-3 1 6 5 3q1 3-3 4h-6q-5-1-5-5z"/>
    <path class="blaze" d="M15-12l1 1 5 3q1 3-3 4h-4q2-3 1-8z"/>
    <path class="nose" d="M21-7.5h.1"/>
    <path class="eyes" d="M13.2-9.5h.1"/>
  </g>
}
