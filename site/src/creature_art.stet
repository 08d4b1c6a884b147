// Draws the creatures. One is wide awake while it's at large, yawns when it needs only a second
// listener, and sleeps on a cushion once it's retired. Their colors are in creature_art.css.
import ../../share/creatures { Creature }
import ../../src/retirement { Stage }

pub view CreatureArt(creature: Creature, stage: Stage = :at_large) {
  <svg class="creature {creature.name} {stage.name}" viewBox="0 0 120 120" aria-hidden="true">
    if stage is :retired {
      <rect class="cushion" x="8" y="100" width="104" height="17" rx="8.5"/>
      <path class="snore" d="M96 20h8l-8 9h8M107 5h10l-10 11h10"/>
    } else {
      <ellipse class="shadow" cx="60" cy="110" rx="38" ry="5"/>
    }
    <g class="body">
      match creature {
        :serestar => <Serestar stage={stage}/>
        :porpara => <Porpara stage={stage}/>
        :elola => <Elola stage={stage}/>
        :guston => <Guston stage={stage}/>
        :friolin => <Friolin stage={stage}/>
        :yoyo => <Yoyo stage={stage}/>
        :erre => <Erre stage={stage}/>
        :sabeco => <Sabeco stage={stage}/>
        :sina => <Sina stage={stage}/>
        :fuiba => <Fuiba stage={stage}/>
        :ojala => <Ojala stage={stage}/>
        :falsete => <Falsete stage={stage}/>
        :bicho => <Bicho stage={stage}/>
      }
    </g>
  </svg>
}

view Face(stage: Stage, x: Int = 60, y: Int, scale: F64 = 1.0) {
  <g transform="translate({x} {y}) scale({scale})">
    match stage {
      :at_large => {
        <path
          class="white"
          d="M-20 0a8 9 0 1 0 16 0a8 9 0 1 0-16 0M4 0a8 9 0 1 0 16 0a8 9 0 1 0-16 0"
        />
        <path class="ink" d="M-14 1a4 4 0 1 0 8 0a4 4 0 1 0-8 0M7 1a4 4 0 1 0 8 0a4 4 0 1 0-8 0"/>
        <path class="ink" d="M-11 13h22q-2 11-11 11t-11-11"/>
        <path class="white" d="M-7 13h6l-3 5zM2 13h6l-3 5z"/>
      }
      :needs_second_listener => {
        <path class="white" d="M-20 0a8 8 0 0 0 16 0zM4 0a8 8 0 0 0 16 0z"/>
        <path class="ink" d="M-16 0a4 4 0 0 0 8 0zM8 0a4 4 0 0 0 8 0z"/>
        <path class="line" d="M-21 0h18M3 0h18"/>
        <ellipse class="ink" cy="17" rx="4.5" ry="6"/>
      }
      :retired => {
        <path class="line" d="M-19 1q7 7 14 0M5 1q7 7 14 0M-5 14q5 5 10 0"/>
        <path
          class="blush"
          d="M-25 12a5 3 0 1 0 10 0a5 3 0 1 0-10 0M15 12a5 3 0 1 0 10 0a5 3 0 1 0-10 0"
        />
      }
    }
  </g>
}

view Feet() {
  <ellipse class="shade" cx="44" cy="105" rx="11" ry="6"/>
  <ellipse class="shade" cx="76" cy="105" rx="11" ry="6"/>
}

// It has a head for each verb, and they never agree.
view Serestar(stage: Stage) {
  <Feet/>
  <path class="shade" d="M22 32l-3-17 15 10zM98 32l3-17-15 10z"/>
  <path class="skin" d="M60 104H46Q24 104 24 72a26 26 0 1 1 36-26z"/>
  <path class="trim" d="M60 104h14q22 0 22-32a26 26 0 1 0-36-26z"/>
  <Face stage={stage} x={35} y={46} scale={0.78}/>
  <Face stage={stage} x={85} y={46} scale={0.78}/>
}

// Its signpost points both ways.
view Porpara(stage: Stage) {
  <Feet/>
  <path class="limb" d="M60 46V10"/>
  <path class="trim" d="M62 8h20l8 7-8 7H62zM58 21H38l-8 7 8 7h20z"/>
  <rect class="skin" x="24" y="42" width="72" height="62" rx="26"/>
  <Face stage={stage} y={67}/>
}

// Half of it wears a bow, and the other half a hat.
view Elola(stage: Stage) {
  <Feet/>
  <path class="skin" d="M60 24Q24 28 23 74q0 30 37 30z"/>
  <path class="trim" d="M60 24q36 4 37 50q0 30-37 30z"/>
  <path
    class="shade"
    d="M26 36l26-14-2-4-4 2-6-11-15 8 6 11-7 4zM79 29l-9-13-6 14zM79 29l16-2-8 14z"
  />
  <Face stage={stage} y={62}/>
}

// Its heart is on upside down.
view Guston(stage: Stage) {
  <Feet/>
  <path class="limb" d="M60 42V28"/>
  <path class="trim" d="M60 5Q44 18 46 25q4 9 14 2q10 7 14-2q2-7-14-20"/>
  <ellipse class="skin" cx="60" cy="72" rx="46" ry="33"/>
  <Face stage={stage} y={65}/>
}

// It says that it is cold.
view Friolin(stage: Stage) {
  <Feet/>
  <path class="limb" d="M27 48q2-32 33-32t33 32"/>
  <rect class="skin" x="28" y="24" width="64" height="80" rx="28"/>
  <circle class="trim" cx="26" cy="52" r="10"/>
  <circle class="trim" cx="94" cy="52" r="10"/>
  <path class="trim" d="M26 77q34 10 68 0v11l-8 2 3 17-13 1-2-16q-24 3-48-4z"/>
  <Face stage={stage} y={50}/>
}

// Everything is about it.
view Yoyo(stage: Stage) {
  <path class="limb thin" d="M92 84q22 0 17-28"/>
  <circle class="trim" cx="108" cy="51" r="5"/>
  <path class="trim" d="M40 38l-4-25 14 10 9-16 9 16 14-10-4 25z"/>
  <circle class="shade" cx="63" cy="70" r="38"/>
  <circle class="skin" cx="57" cy="70" r="38"/>
  <Face stage={stage} x={57} y={64}/>
}

// Its shell is the only thing that it can roll.
view Erre(stage: Stage) {
  <path class="limb thin" d="M24 40l-6-20M42 40l5-20"/>
  <circle class="trim" cx="17" cy="18" r="5"/>
  <circle class="trim" cx="48" cy="18" r="5"/>
  <path class="skin" d="M9 60a24 24 0 0 1 48 0v26h36q18 6 22 22H34Q9 108 9 80z"/>
  <circle class="trim" cx="82" cy="70" r="28"/>
  <path class="line" d="M82 70a5 5 0 0 1 8 4a11 11 0 0 1-19 4a17 17 0 0 1 26-21"/>
  <Face stage={stage} x={32} y={60} scale={0.82}/>
}

// It knows everything, and has met nobody.
view Sabeco(stage: Stage) {
  <Feet/>
  <path class="shade" d="M28 52Q6 74 20 96l14-10zM92 52q22 22 8 44L86 86z"/>
  <path class="skin" d="M26 16l18 12h32l18-12v58q0 30-34 30T26 74z"/>
  <path class="trim" d="M42 98q0-15 18-15t18 15q-18 9-36 0"/>
  <Face stage={stage} y={54}/>
  <path
    class="line"
    d="M36 54a12 12 0 1 0 24 0a12 12 0 1 0-24 0M60 54a12 12 0 1 0 24 0a12 12 0 1 0-24 0"
  />
}

// It's the letter that got away.
view Sina(stage: Stage) {
  <path class="trim" d="M60 22Q42 14 46 3q12 2 14 12q4-10 16-8q0 11-16 15"/>
  <path class="skin" d="M46 26q14-16 28 0l32 72q2 10-8 10H84q-6-16-24-16t-24 16H22q-10 0-8-10z"/>
  <Face stage={stage} y={60} scale={0.95}/>
}

// Its alarm goes off at the wrong time.
view Fuiba(stage: Stage) {
  <path class="limb" d="M40 96l-8 11M80 96l8 11M60 32V20M53 19h14"/>
  <path class="shade" d="M18 44a18 18 0 0 1 28-22zM102 44a18 18 0 0 0-28-22z"/>
  <circle class="skin" cx="60" cy="66" r="38"/>
  <circle class="trim" cx="60" cy="66" r="30"/>
  <Face stage={stage} y={60}/>
}

// It's made of wishes, and isn't quite there.
view Ojala(stage: Stage) {
  <path class="trim" d="M17 10l4 9 10 1-8 7 3 10-9-6-9 6 3-10-8-7 10-1z"/>
  <path
    class="skin"
    d="M25 58a35 35 0 0 1 70 0v40q-5 12-14 0q-7 13-14 0q-7 13-14 0q-7 13-14 0q-9 12-14 0z"
  />
  <path class="skin" d="M27 62Q8 60 12 48q10 0 15 5zM93 66q18 4 17 16q-12 0-17-6z"/>
  <Face stage={stage} y={56}/>
}

// It looks like a friend, but wears a mask.
view Falsete(stage: Stage) {
  <Feet/>
  <path class="shade" d="M88 98q30 0 26-36q-18 6-26 22z"/>
  <path class="skin" d="M26 14l22 18h24l22-18 3 54q0 36-37 36T23 68z"/>
  <path class="trim" d="M24 48q18-7 36 0q18-7 36 0l1 20q-20 7-37-1q-17 8-37 1z"/>
  <Face stage={stage} y={58}/>
}

// It stands for any mistake that has no creature of its own.
view Bicho(stage: Stage) {
  <path class="limb" d="M28 60l-14-6M26 78l-15 3M38 96l-9 11M92 60l14-6M94 78l15 3M82 96l9 11"/>
  <path class="limb thin" d="M50 36q0-16-12-19M70 36q0-16 12-19"/>
  <circle class="trim" cx="36" cy="16" r="6"/>
  <circle class="trim" cx="84" cy="16" r="6"/>
  <circle class="skin" cx="60" cy="68" r="36"/>
  <Face stage={stage} y={62}/>
}

// A point on the board, in the team's color. It's no creature in particular, since the board
// mustn't show whose mistake it was. `number` only varies its shape.
pub view Sleeper(number: Int) {
  <svg class="creature sleeper" viewBox="14 20 92 90" aria-hidden="true">
    match number % 4 {
      0 => <path class="shade" d="M28 56l-2-30 24 16zM92 56l2-30-24 16z"/>
      1 => <path class="limb" d="M50 44q0-14-10-17M70 44q0-14 10-17"/>
      2 => <path
        class="shade"
        d="M22 42a12 12 0 1 0 24 0a12 12 0 1 0-24 0M74 42a12 12 0 1 0 24 0a12 12 0 1 0-24 0"
      />
      else => <path class="shade" d="M42 46l4-18 8 10 6-15 6 15 8-10 4 18z"/>
    }
    <path class="skin" d="M18 84q0-46 42-46t42 46q0 24-42 24T18 84"/>
    <Face stage={:retired} y={72} scale={1.2}/>
  </svg>
}
