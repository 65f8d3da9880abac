// Files that earlier releases wrote.
import codec

// From before there was an `undo`, by `--seed 9 --deals 2` with `draw`, `lay a g` and `lay b c`.
pub fn before_undo() -> List<u8> {
  codec.from_base64(before_undo_text) else panic("it's base64")
}

const before_undo_text = """
  hIl06qBQs+nsAmBihplBMUOvWrF7eOiY/bg4A9ZCr7Rx5wHAoScDA8Di0QECwNwuAgPAZRcCAcDvUwMCwB0/AgPA3C4CAsCd
  cgECwKEnAwLAoScCA8ChJwICwGUXAQHA3C4CAsDi0QIBwOLRAwPAZRcBAsBHfwMBwO9TAQPAHT8CAsDvUwEBwEd/AwPA3C4B
  AsDi0QEDwJ1yAgLA71MCAcDcLgMBwKEnAgPAnXIDA8DvUwMBwEd/AgLAZRcCA8Di0QIDwO9TAgLAHT8DAcDi0QEDwEd/AgPA
  ZRcDAcDcLgEDwO9TAQPAoScDAcBlFwICwNwuAQLAHT8BA8CdcgECwGUXAwHAnXIDAsDi0QMBwB0/AwPAHT8BAcChJwEDwNwu
  AwHA4tECAsBHfwICwKEnAQLA3C4DAcBlFwPAN9uhA9ZCr7Rx5wHAR38BYqYD1kKvtHHnAcBlFwEBwJ1yAQLAnXICAsCdcgMD
  wEd/AwLAR38BpwPWQq+0cecBwB0/AgHA71MCAsDvUwMDwOLRAwHAnXICA8BHfwEDwKEnAcDaKaECs7mJ0MA326ID1kKvtHHn
  AcAdPwEDwB0/A4JEfLi2wDHFgx8jxUEPoGDgogLWQq+0AcBlFwPAR38JCZYRIw==
  """
