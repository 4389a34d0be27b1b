{
  "bidders": [
    {
      "name": "Acme Roofing",
      "terms": [
        "Acme",
        "£1,250,000"
      ]
    },
    {
      "name": "Birch & Sons",
      "terms": [
        "Birch",
        "£1,410,500"
      ]
    },
    {
      "name": "Cedar Construction",
      "terms": [
        "Cedar",
        "£1,198,000",
        "QuickSeal"
      ]
    }
  ],
  "passages": [
    {
      "audience": "public",
      "text": "Evaluation of tenders for the library roof\n\nThree tenders were scored, 60% on quality and 40% on price. The panel recommends Acme Roofing, at £1,250,000.\n\nFeedback\n\n"
    },
    {
      "audience": {
        "bidder": "Acme Roofing"
      },
      "text": "Your tender scored 84. The programme keeps the library open throughout, which the panel valued."
    },
    {
      "audience": "public",
      "text": "\n\n"
    },
    {
      "audience": {
        "bidder": "Birch & Sons"
      },
      "text": "Your tender scored 71. Your price of £1,410,500 was the highest, and you offered nothing like QuickSeal to shorten the work."
    },
    {
      "audience": "public",
      "text": "\n\n"
    },
    {
      "audience": {
        "bidder": "Cedar Construction"
      },
      "text": "Your tender scored 68. QuickSeal is promising, but no references were given for it."
    },
    {
      "audience": "public",
      "text": "\n\n"
    },
    {
      "audience": "panel",
      "text": "Councillor Hale has worked for Cedar, and took no part in the scoring."
    },
    {
      "audience": "public",
      "text": "\n\nThe standstill period ends ten days after this report is sent.\n"
    }
  ],
  "exceptions": []
}
