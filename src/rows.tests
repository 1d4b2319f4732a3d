test "an announcement that an earlier release saved keeps its losers and their rivals" {
  (bees, owls) = (Heading { number: 1, title: "Bees" }, Heading { number: 3, title: "Owls" })
  (chess, trams) = (Heading { number: 2, title: "Chess" }, Heading { number: 4, title: "Trams" })
  record = Announcement.upgrade(AnnouncementV1 {
    at: Moment.epoch() + 1h,
    by_id: "sue",
    passed_over: [
      PassedOverV1 { subject: trams, votes: 2, rivals: [owls, bees] },
      PassedOverV1 { subject: chess, votes: 1, rivals: [bees] },
    ],
  })

  expect record.at == Moment.epoch() + 1h and record.by_id == "sue"
  expect record.passed_over.value == [
    PassedOver { subject: trams, votes: 2, rivals: [3, 1] },
    PassedOver { subject: chess, votes: 1, rivals: [1] },
  ]

  expect record.titles_of([3, 1]) == ["Owls", "Bees"]
}
