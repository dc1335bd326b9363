{
  "settings": [
    {
      "name": "amplifier_gain", "part": "readout", "needs": [],
      "equipment": ["amplifier"], "lifetime": "8h", "initial": "20",
      "check": "sh instrument.sh check", "tune": "sh instrument.sh tune"
    },
    {
      "name": "q0_frequency", "part": "q0", "needs": ["amplifier_gain"],
      "equipment": ["drive0"], "lifetime": "1h", "initial": "5000",
      "check": "sh instrument.sh check", "tune": "sh instrument.sh tune"
    },
    {
      "name": "q0_pi_pulse", "part": "q0", "needs": ["q0_frequency"],
      "equipment": ["drive0"], "lifetime": "30m", "initial": "410",
      "check": "sh instrument.sh check", "tune": "sh instrument.sh tune"
    },
    {
      "name": "q1_frequency", "part": "q1", "needs": ["amplifier_gain"],
      "equipment": ["drive1"], "lifetime": "1h", "initial": "5200",
      "check": "sh instrument.sh check", "tune": "sh instrument.sh tune"
    },
    {
      "name": "q1_pi_pulse", "part": "q1", "needs": ["q1_frequency"],
      "equipment": ["drive1"], "lifetime": "30m", "initial": "395",
      "check": "sh instrument.sh check", "tune": "sh instrument.sh tune"
    },
    {
      "name": "cz_phase", "part": "coupler", "needs": ["q0_pi_pulse", "q1_pi_pulse"],
      "equipment": ["drive0", "drive1"], "lifetime": "5s", "initial": "180",
      "check": "sh instrument.sh check", "tune": "sh instrument.sh tune"
    }
  ]
}
