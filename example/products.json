{
  "products": [
    {
      "name": "tablets",
      "tests": [
        {
          "name": "assay",
          "unit": "% of label",
          "stages": [
            {
              "sample_size": 2,
              "pass_if": [
                {"of": "mean", "min": 98, "max": 102},
                {"of": "range", "max": 2}
              ],
              "widen_if": [{"of": "mean", "min": 97, "max": 103}]
            },
            {
              "sample_size": 4,
              "pass_if": [
                {"of": "mean", "min": 98, "max": 102},
                {"of": "rsd", "max": 2},
                {"of": "individual", "min": 95, "max": 105}
              ]
            }
          ]
        },
        {
          "name": "water",
          "unit": "%",
          "stages": [{"sample_size": 1, "pass_if": [{"of": "individual", "max": 0.5}]}]
        }
      ]
    },
    {
      "name": "capsules",
      "tests": [
        {
          "name": "dissolution",
          "unit": "% of label",
          "stages": [
            {"sample_size": 6, "pass_if": [{"of": "individual", "min": 85}]},
            {
              "sample_size": 12,
              "pass_if": [
                {"of": "mean", "min": 80},
                {"of": "individual", "min": 65}
              ]
            },
            {
              "sample_size": 24,
              "pass_if": [
                {"of": "mean", "min": 80},
                {"of": "individual", "min": 65, "allowed_outside": 2},
                {"of": "individual", "min": 55}
              ]
            }
          ]
        }
      ]
    },
    {
      "name": "coated",
      "tests": [
        {
          "name": "appearance",
          "unit": "",
          "stages": [{"sample_size": 1, "pass_if": [{"of": "complies"}]}]
        },
        {
          "name": "disintegration",
          "unit": "",
          "stages": [
            {"sample_size": 6, "pass_if": [{"of": "complies"}]},
            {"sample_size": 18, "pass_if": [{"of": "complies", "allowed_outside": 2}]}
          ]
        },
        {
          "name": "impurity",
          "unit": "%",
          "reporting_limit": 0.05,
          "stages": [
            {
              "sample_size": 2,
              "pass_if": [
                {"of": "mean", "max": 0.1},
                {"of": "individual", "max": 0.2}
              ]
            }
          ]
        },
        {
          "name": "uniformity",
          "unit": "% of label",
          "stages": [
            {
              "sample_size": 10,
              "pass_if": [
                {
                  "of": "acceptance_value",
                  "k": 2.4,
                  "max": 15,
                  "reference": {"min": 98.5, "max": 101.5}
                }
              ]
            },
            {
              "sample_size": 30,
              "pass_if": [
                {
                  "of": "acceptance_value",
                  "k": 2,
                  "max": 15,
                  "reference": {"min": 98.5, "max": 101.5},
                  "each_within": 25
                }
              ]
            }
          ]
        }
      ]
    }
  ]
}
