// The marks on the counter: the guide while the player aims, and the trail once the dish has gone.
import ./game
import ./layout
import ./pictures/room { moved_to }
import ./playback
import ./practice
import ./rules/counter { plate_radius }
import ./rules/guide { Effect, effect_for }
import ./rules/marks { Badge, loss_labels, stacked }

pub view AimingGuide() {
  <Arrow/>
  <g class="guide">
    for i, bead in game.guide.beads key i {
      <g transform={moved_to(bead.position)}><BeadShape effect={bead.effect}/></g>
    }
    for i, bump in game.guide.bumps[game.guide.behind..] key i {
      contact = game.slide.course.position_at(bump.tick)
      <circle
        class="contact {effect_for(bump).name}"
        cx={contact.x}
        cy={contact.y}
        r={plate_radius}
      />
    }
  </g>
}

view Arrow() {
  live tip = game.shot.arrow_length()

  <path
    class="arrow"
    transform="{moved_to(game.start)} rotate({-game.shot.direction})"
    d="M 0 -6 L {@tip - 26.0} -9 v -11 L {@tip + 6.0} 0 L {@tip - 26.0} 20 v -11 L 0 6 Z"
  />
}

// A ring is left where Practice's last dish stopped, with the shot that took it there.
pub view LastTry() {
  last = practice.last_try else return

  <g class="last-try" transform={moved_to(last.stop)}>
    <circle r={plate_radius}/>
    <text y="-3">"{last.shot.direction}°"</text>
    <text y="15">"{last.shot.push}%"</text>
  </g>
}

// Each effect has a shape as well as a color, for those who can't tell red from green.
view BeadShape(effect: Effect?) {
  match effect {
    none => <circle class="bead" r="2.6"/>
    some(:stills) => <circle class="bead stills" r="8"/>
    some(:calms) => <circle class="bead calms" r="4.5"/>
    some(:keeps) => <rect class="bead keeps" x="-5" y="-5" width="10" height="10"/>
    some(:stirs) => <path class="bead stirs" d="M 0 -6 L 6 5 H -6 Z"/>
    some(:sinks) => <path class="bead sinks" d="M -4 -4 L 4 4 M 4 -4 L -4 4"/>
  }
}

table meaning(effect: Effect) -> Str {
  :stills => "stills it"
  :calms  => "calms it"
  :keeps  => "no change"
  :stirs  => "adds wobble"
  :sinks  => "costs height"
}

pub view GuideKey() {
  <p class="guide-key">
    <span>"A bump here"</span>
    for effect in Effect.all {
      <span>
        <svg viewBox="-9 -9 18 18" aria-hidden="true"><BeadShape effect={effect}/></svg>
        {meaning(effect)}
      </span>
    }
  </p>
}

pub view BumpBadge(badge: Badge) {
  live is_blamed = game.blamed == badge.index
  live effect = effect_for(badge.bump)

  <g class="bump {@effect.name}" class.blamed={@is_blamed}>
    if @is_blamed { <circle class="halo" r="20"/> }
    // Gray is easily taken for green, so this number is square, as its bead is.
    if @effect == :keeps {
      <rect class="disc" x="-12" y="-12" width="24" height="24" rx="2"/>
    } else {
      <circle class="disc" r="13"/>
    }
    <text y="5.5">"{badge.index + 1}"</text>
  </g>
}

pub view PushBadge(index: Size) {
  <g class="push-mark">
    <rect x="-19" y="-13" width="38" height="26" rx="13"/>
    <text y="5.5">"P{index + 1}"</text>
  </g>
}

// Each leg of the trail is as wide as the wobble with which the soufflé set out on it.
pub view Trail() {
  live pushes = game.marked_pushes.filter(tick => tick <= playback.tick)
  live bends = game.dish.bumps_so_far.map(bump => bump.tick) + @pushes.filter(tick => tick > 0)
  live turns = [0] + @bends.sorted() + [playback.tick]

  <g class="trail">
    for i in 1..@turns.size {
      from = game.slide.course.position_at(@turns[i - 1])
      to = game.slide.course.position_at(@turns[i])
      wobble = game.slide.wobble_at(@turns[i - 1]).combined()
      <line x1={from.x} y1={from.y} x2={to.x} y2={to.y} stroke-width={3 + wobble / 3}/>
    }
  </g>
  for index, tick in @pushes key index {
    <g class="push-spot" transform={moved_to(game.slide.course.position_at(tick))}>
      <PushBadge index={index}/>
    </g>
  }

  // The ripples aren't stacked with the numbers, since one that's moved would play again.
  for i, bump in game.dish.bumps_so_far key i {
    <g transform={moved_to(bump.point)}><circle class="ripple {effect_for(bump).name}" r="60"/></g>
  }
}

// The bumps' numbers come in two layers. Unless the dish is sliding, those that show the damage are
// over it. They're the top of the pile anyway, so the numbers keep their order.
pub view Numbers(over_dish: Bool) {
  live bumps = if playback.phase == :aiming { game.guide.bumps } else { game.dish.bumps_so_far }
  live layer = stacked(@bumps, game.blamed).filter(badge => is_over_dish(badge) == over_dish)

  if playback.phase == :aiming {
    <g class="guide">
      for badge in @layer {
        <g class.behind={badge.index < game.guide.behind} transform={moved_to(badge.bump.point)}>
          <BumpBadge badge={badge}/>
        </g>
      }
    </g>
  } else {
    for badge in @layer {
      <g class="impact" transform={moved_to(badge.bump.point)}><BumpBadge badge={badge}/></g>
    }
  }
}

fn is_over_dish(badge: Badge) -> Bool {
  playback.phase != :sliding and (badge.index == game.blamed or badge.bump.lost > 0)
}

// These are drawn over the dish, so that it can't hide one wherever a replay leaves it.
pub view Losses() {
  live pushes = game.marked_pushes.map(tick => game.slide.course.position_at(tick))
  live labels = loss_labels(game.slide, layout.mark_scale, pushes: @pushes)

  for label in @labels.filter(it => it.tick <= playback.tick) {
    <g transform={moved_to(label.area.center())}>
      <text class="loss sinks" textLength={label.width} lengthAdjust="spacingAndGlyphs">
        {label.text}
      </text>
    </g>
  }
}
