// What is in Explore's fields, and what they read as. None of it is saved.
import ./rules/address { Address }
import ./rules/explore_setup { Setup }
import ./rules/question { Form, Length }
import ./rules/typed_mask
import ./screens

pub var device_text = "172.18.37.9"
pub var other_text = "172.18.48.20"
pub var mask_text = "255.255.240.0"
pub var other_mask_text = ""

// The slider stays where it was while the first mask can't be read.
pub var slider: Length = 20

pub live device = address_in(@device_text)
pub live other = address_in(@other_text)
pub live length = length_in(@mask_text)

pub live other_length = if @other_mask_text.is_blank() {
  @length
} else {
  length_in(@other_mask_text)
}

pub fn type_device(text: Str) { @device_text = text }
pub fn type_other(text: Str) { @other_text = text }
pub fn type_other_mask(text: Str) { @other_mask_text = text }

pub fn type_mask(text: Str) {
  @mask_text = text
  if length_in(text) is some(typed) { @slider = typed }
}

// The field follows the slider, in the form in which it was typed.
pub fn slide(to: Length) {
  form: Form = if @mask_text.has('.') { :masks } else { :lengths }
  type_mask(form.write(to))
}

pub fn open_with(setup: Setup) {
  @device_text = setup.device
  type_mask(setup.mask)
  @other_text = setup.other
  @other_mask_text = setup.other_mask
  screens.show(:explore)
  Window.focus("slider")
}

fn address_in(text: Str) -> Address? {
  some(address.parse(text.trim())) catch _ { none }
}

fn length_in(text: Str) -> Length? {
  some(typed_mask.parse(text.trim())) catch _ { none }
}
