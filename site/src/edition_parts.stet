// How an edition's level and price look, on every screen.
import locale
import ../../share/editions { Level, Money, currency }

pub fn price_text(price: Money) -> Text { locale.money(price, currency) }

// The level's name, after a row of rising bars that are filled as far as its difficulty.
pub view LevelMeter(level: Level) {
  <span class="level">
    <svg viewBox="0 0 20 12" width="20" height="12" aria-hidden="true">
      for bar in Level.all {
        height = 2 + 2 * bar.difficulty
        <rect
          x={4 * Int(bar)}
          y={12 - height}
          width="3"
          height={height}
          class.filled={bar.difficulty <= level.difficulty}
        />
      }
    </svg>
    {level.label}
  </span>
}
