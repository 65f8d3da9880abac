// Files that earlier releases wrote.
import codec

// From before there was an `undo`, by `--seed 9 --deals 2` with `draw`, `lay a g` and `lay b c`.
pub fn before_undo() -> List<u8> {
  codec.from_base64(before_undo_text) else panic("it's base64")
}

const before_undo_text = """
  hIl06qBQs+nsAmBihplBMUOvWrF7eOiY/bg4A9ZCr7Rx5wHAoScDA8Di0QECwNwuAgPAZRcCAcDvUwMCwB0/AgPA3C4CAsCd
  cgECwKEnAwLAoScCA8ChJwICwGUXAQHA3C4CAsDi0QIBwOLRAwPAZRcBAsBHfwMBwO9TAQPAHT8CAsDvUwEBwEd/AwPA3C4B
  AsDi0QEDwJ1yAgLA71MCAcDcLgMBwKEnAgPAnXIDA8DvUwMBwEd/AgLAZRcCA8Di0QIDwO9TAgLAHT8DAcDi0QEDwEd/AgPA
  ZRcDAcDcLgEDwO9TAQPAoScDAcBlFwICwNwuAQLAHT8BA8CdcgECwGUXAwHAnXIDAsDi0QMBwB0/AwPAHT8BAcChJwEDwNwu
  AwHA4tECAsBHfwICwKEnAQLA3C4DAcBlFwPAN9uhA9ZCr7Rx5wHAR38BYqYD1kKvtHHnAcBlFwEBwJ1yAQLAnXICAsCdcgMD
  wEd/AwLAR38BpwPWQq+0cecBwB0/AgHA71MCAsDvUwMDwOLRAwHAnXICA8BHfwEDwKEnAcDaKaECs7mJ0MA326ID1kKvtHHn
  AcAdPwEDwB0/A4JEfLi2wDHFgx8jxUEPoGDgogLWQq+0AcBlFwPAR38JCZYRIw==
  """

// From before `undo` could bring back an ending, by `--seed 1236` with `draw`, `lay a e h` and
// `lay e f`.
pub fn with_lapsed_ending() -> List<u8> {
  codec.from_base64(with_lapsed_ending_text) else panic("it's base64")
}

const with_lapsed_ending_text = """
  hIl06qBQs+nsAWBih5lBMUOvWrF7hpl46Jj9uDgD1kKvtHHnA8CdcgICwEd/AgHAHT8BA8DcLgMCwKEnAwLAnXICA8Di0QMB
  wB0/AwPA71MDAsDi0QEBwOLRAwHA4tECAsBlFwECwNwuAgHAZRcBAcCdcgIBwKEnAwPAoScDAsChJwICwGUXAgLA3C4DA8Di
  0QEDwB0/AQPA71MBAsDi0QMDwEd/AgPAZRcDAsDi0QIDwO9TAgPAnXIDA8AdPwIBwJ1yAQPAR38DAcBlFwIDwNwuAgPAZRcC
  AcDvUwECwGUXAwHA3C4CAcDcLgMDwOLRAgPA3C4BAcDvUwMCwO9TAwHA3C4BA8CdcgEBwOLRAQLAR38DAsDcLgECwJ1yAQHA
  oScBAcDvUwIBwEd/AQLAR38BAsCdcgMBwB0/AsA326ED1kKvtHHnAcBHfwJipgPWQq+0cecCwB0/AQLAHT8DAsDvUwEBwJ1y
  AwPAoScBAcBlFwOnA9ZCr7Rx5wPAZRcBAsAdPwIDwB0/AwLA71MCAcBHfwMCwKEnAQPAoScCYagD1kKvtHHnAsAdPwECwB0/
  AwLA71MBAcCdcgMDwEd/AQHAoScCA8ChJwEBwGUXA8DaKaECs7mJ0MA326ID1kKvtHHnA8BHfwEBwKEnAoJEfLi2wDHFgx8j
  xUEPoGDgogLWQq+0AsAdPwHAZRcZ1ASwPwLS
  """

// From once `undo` could bring back an ending, by the same lines as `with_lapsed_ending`.
pub fn with_restorable_ending() -> List<u8> {
  codec.from_base64(with_restorable_ending_text) else panic("it's base64")
}

const with_restorable_ending_text = """
  hIl06qBQs+nsAWBih5lBMUOvWrF7hpl46Jj9uDgD1kKvtHHnA8CdcgICwEd/AgHAHT8BA8DcLgMCwKEnAwLAnXICA8Di0QMB
  wB0/AwPA71MDAsDi0QEBwOLRAwHA4tECAsBlFwECwNwuAgHAZRcBAcCdcgIBwKEnAwPAoScDAsChJwICwGUXAgLA3C4DA8Di
  0QEDwB0/AQPA71MBAsDi0QMDwEd/AgPAZRcDAsDi0QIDwO9TAgPAnXIDA8AdPwIBwJ1yAQPAR38DAcBlFwIDwNwuAgPAZRcC
  AcDvUwECwGUXAwHA3C4CAcDcLgMDwOLRAgPA3C4BAcDvUwMCwO9TAwHA3C4BA8CdcgEBwOLRAQLAR38DAsDcLgECwJ1yAQHA
  oScBAcDvUwIBwEd/AQLAR38BAsCdcgMBwB0/AsA326ED1kKvtHHnAcBHfwJipgPWQq+0cecCwB0/AQLAHT8DAsDvUwEBwJ1y
  AwPAoScBAcBlFwOnA9ZCr7Rx5wPAZRcBAsAdPwIDwB0/AwLA71MCAcBHfwMCwKEnAQPAoScCYagD1kKvtHHnAsAdPwECwB0/
  AwLA71MBAcCdcgMDwEd/AQHAoScCA8ChJwEBwGUXA8DaKaECs7mJ0MA326ID1kKvtHHnA8BHfwEBwKEnAoJEfLi2wDHFhB8j
  xUEPoEOxYOCiAtZCr7QCwB0/AcBlF2GDt2bfl4nQgtZCr7QCwKEnowLWQq+0AsAdPwPAR38BwGUX4BnUBFD4oaw=
  """
