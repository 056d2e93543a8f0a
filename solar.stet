// A solar charge controller for one panel, one battery and a pump.

pub module

must not panic

import ./control/settings
import ./control/units

pub type Microwatts = units.Microwatts
pub type Celsius = units.Celsius
pub type SignedMilliamps = units.SignedMilliamps
pub type Milliamps = units.Milliamps
pub type Millivolts = units.Millivolts
pub type Settings = settings.Settings
pub type BadSettings = settings.BadSettings
pub type Reading = units.Reading
