// Materials, and the layers that are paved with them.
import ./quantity { Quantity }
import ./ratio { Ratio }

// A material is known by the line that declares it, so two of equal density are different. The
// density is in kilograms per cubic meter.
pub data Material { line: Size, name: Text, density: Ratio }

pub fn Material.as_quantity(self) -> Quantity {
  Quantity { amount: @density, dimension: quantity.density }
}
