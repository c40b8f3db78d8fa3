// The hospital devices that a question is about.
import icons { Icon }
import ../rules/address { Address }
import ../rules/question { Form, Length, Question }
import ../words/asking

table Device | label: Str          | icon: icons.Drawing {
  monitor    | "Bedside monitor"   | icons.heart_pulse
  scanner    | "CT scanner"        | icons.scan_line
  printer    | "Wristband printer" | icons.printer
  cabinet    | "Medicine cabinet"  | icons.pill
  analyzer   | "Lab analyzer"      | icons.microscope
  pump       | "Infusion pump"     | icons.syringe
  station    | "Nurses’ station"   | icons.monitor
  phone      | "Ward phone"        | icons.phone
}

// The device is only scenery, so it's picked by the address and needn't be saved.
fn device_for(asked: Question, place: Int) -> Device {
  Device.all[(Int(asked.host.bits) + place) % Device.all.size]
}

pub view Scene(asked: Question) {
  live first = device_for(asked, 0)
  live second = device_for(asked, 1)

  <div class="scene">
    if asked.ask is :route(destination, _) {
      <Plate icon={icons.router} label="A packet is bound for" address={destination}/>
    } else {
      <Plate
        icon={@first.icon}
        label={
          if asked.ask is :two_masks(_, _) { "First: {@first.label}" } else { "{@first.label}" }
        }
        address={asked.host}
        length={asked.length}
        form={asked.form}
      />
    }
    if asked.ask is :neighbor(other) {
      <span class="cable"></span>
      if asking.could_be_device(other, asked.length) {
        <Plate
          icon={@second.icon}
          label={@second.label}
          address={other}
          length={asked.length}
          form={asked.form}
        />
      } else {
        <Plate icon={icons.scroll_text} label="In the firewall log" address={other}/>
      }
    }
    if asked.ask is :two_masks(other, length) {
      <span class="cable"></span>
      <Plate
        icon={@second.icon}
        label="Second: {@second.label}"
        address={other}
        length={length}
        form={asked.form}
      />
    }
  </div>
}

view Plate(
  icon: icons.Drawing,
  label: Str,
  address: Address,
  length: Length? = none,
  form: Form = :lengths,
) {
  <div class="plate">
    <span class="picture"><Icon name={icon}/></span>
    <div>
      <small>{label}</small>
      <strong class="mono">
        "{address}"
        if length is some(bits) and form is :lengths {
          <span class="length">{form.write(bits)}</span>
        }
      </strong>
      if length is some(bits) and form is :masks {
        <p class="mask">"Mask " <span class="length mono">{form.write(bits)}</span></p>
      }
    </div>
  </div>
}
