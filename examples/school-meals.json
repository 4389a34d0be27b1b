{
  "bidders": [
    {
      "name": "Aster",
      "terms": [
        "£412,000"
      ]
    },
    {
      "name": "Bramley",
      "terms": [
        "£398,500"
      ]
    },
    {
      "name": "Cobnut",
      "terms": [
        "£365,000"
      ]
    },
    {
      "name": "Damson",
      "terms": []
    }
  ],
  "passages": [
    {
      "audience": "public",
      "text": "Evaluation of tenders for school meals\n\nFour tenders were received. Your scores are below.\n\n[scores]\n\nFeedback\n\n"
    },
    {
      "audience": {
        "bidder": "Aster"
      },
      "text": "Your menus were the most varied, and your tender has won."
    },
    {
      "audience": "public",
      "text": "\n\n"
    },
    {
      "audience": {
        "bidder": "Bramley"
      },
      "text": "Your price was keen, but you said little about allergies."
    },
    {
      "audience": "public",
      "text": "\n\n"
    },
    {
      "audience": {
        "bidder": "Cobnut"
      },
      "text": "Your menus repeat every week, which cost you marks."
    },
    {
      "audience": "public",
      "text": "\n\n"
    },
    {
      "audience": {
        "bidder": "Damson"
      },
      "text": "Your tender arrived after the deadline."
    },
    {
      "audience": "public",
      "text": "\n"
    }
  ],
  "exceptions": [],
  "sheet": {
    "criteria": [
      {
        "name": "Menus",
        "weight": 45,
        "top": 10
      },
      {
        "name": "Food safety",
        "weight": 20,
        "top": 5
      },
      {
        "name": "Price",
        "weight": 35,
        "top": 30
      }
    ],
    "tenders": [
      {
        "bidder": "Aster",
        "scores": [
          9,
          4.5,
          26.58
        ],
        "is_excluded": false
      },
      {
        "bidder": "Bramley",
        "scores": [
          7.5,
          3,
          27.48
        ],
        "is_excluded": false
      },
      {
        "bidder": "Cobnut",
        "scores": [
          6,
          4,
          30
        ],
        "is_excluded": false
      },
      {
        "bidder": "Damson",
        "scores": [
          null,
          null,
          null
        ],
        "is_excluded": true
      }
    ],
    "winner": null
  }
}
